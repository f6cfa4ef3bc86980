type Step = slide | touch

test "trips add up until the railing is touched" (steps: List<Step>) {
  var outing = Outing(), expected = 0
  for step in steps {
    if step == :slide { outing.go_sliding() } else { outing.touch_railing() }
    expected = if step == :slide { expected + 1 } else { 0 }
    outing.advance(5.0)
    expect outing.is_standing() and outing.trips == expected and outing.charge() == F64(expected)
  }
}

test "the static builds only on the slide, and nothing interrupts a trip" {
  var outing = Outing()
  outing.go_sliding()
  outing.advance(2.0)
  expect outing.activity == :sitting and outing.charge() == 0.0
  outing.go_sliding()
  outing.advance(0.75)
  expect outing.activity == :sliding and outing.charge().is_near(0.25, 1e-9)
  outing.advance(0.8)
  outing.touch_railing()
  expect outing.activity == :hopping and outing.trips == 1
}

test "the railing does nothing to hair that has no static" {
  var outing = Outing()
  outing.touch_railing()
  expect outing.is_settled()
}
