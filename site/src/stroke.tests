import ./geometry { point }

fn drawn(places: [(Int, Int)]) -> Lock {
  var stroke = Stroke(point(F64(places[0].0), F64(places[0].1)))
  for (x, y) in places { stroke.extend(point(F64(x), F64(y))) }
  stroke.to_lock(:brown)
}

expect drawn([(0, -90)]) fails Mistake.too_short
expect drawn([(0, 40), (0, 200)]) fails Mistake.off_scalp

test "a tremble is left out" {
  expect drawn([(0, -90), (2, -91), (0, -150)]) == Lock.through([(0, -90), (0, -150)])
}

test "a lock may be drawn from its tip to the scalp" {
  expect drawn([(0, -250), (0, -90)]) == Lock.through([(0, -90), (0, -250)])
}

test "a lock stops growing at its greatest length" {
  expect drawn([(0, -90), (5000, -90), (0, 500)]) == Lock.through([(0, -90), (620, -90)])
}
