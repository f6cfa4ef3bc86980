import ./geometry { distance }

test "the child never jumps from one place to another, and ends up where they began" {
  var outing = Outing(), last = Figure {}
  outing.go_sliding()
  for tick in 0..800 {
    if tick == 500 { outing.touch_railing() }
    outing.advance(0.01)
    now = figure_of(outing)
    expect distance(now.at, last.at) < 30.0 and (now.wind - last.wind).abs() < 0.1
    last = now
  }

  expect last == Figure {}
}

expect distance(at_railing.at - hips + at_railing.right_hand, railing_corner) < 19.0
