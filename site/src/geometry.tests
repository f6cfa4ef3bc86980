const corner = [point(0.0, 0.0), point(30.0, 0.0), point(30.0, 10.0)]

expect bearing(point(0.0, -5.0)) == 0.0
expect bearing(point(5.0, 0.0)).is_near(pi / 2.0, 1e-9)
expect distance(polar(pi / 2.0, 3.0), point(3.0, 0.0)) < 1e-9
expect turn_between(3.0, -3.0).is_near(tau - 6.0, 1e-9)
expect [1.0, 3.0, 9.0].map(value => ease(value, 2.0, 4.0)) == [0.0, 0.5, 1.0]
expect direction_of(point(-3.0, 4.0)) == point(-0.6, 0.8) and direction_of(corner[0]) is none
expect path_length(corner) == 40.0
expect smooth(corner) == [corner[0], point(22.5, 0.0), point(30.0, 2.5), corner[2]]
expect distance_to(corner, point(33.0, -4.0)) == 5.0

test "resampling spaces the points evenly, round corners too" {
  expect resample(corner, 4).map(p => (p.x, p.y))
    == [(0.0, 0.0), (10.0, 0.0), (20.0, 0.0), (30.0, 0.0), (30.0, 10.0)]
}

test "a path with no length is resampled on the spot" {
  expect resample(corner[..1], 2) == [corner[0], corner[0], corner[0]]
}

test "boxes overlap if they touch, and one round nothing never does" {
  beside = Bounds([point(32.0, 5.0), point(40.0, 50.0)])
  expect not Bounds(corner).overlaps(beside) and Bounds(corner).widened(2.0).overlaps(beside)
  expect not Bounds(corner[..0]).widened(99.0).overlaps(Bounds(corner))
}

test "a path is shortened round its corners, and is left alone if it fits" {
  expect shorten(corner, 34.0) is [start, bend, tip]
    and [start, bend] == corner[..2]
    and distance(tip, point(30.0, 4.0)) < 1e-6
  expect shorten(corner, 40.0) == corner and shorten(corner[..1], 5.0) == corner[..1]
  expect path_length(shorten(corner, 30.0)) == 30.0 and shorten(corner, 0.0) == corner[..1]
}

fn crossing_of(places: [(Int, Int)]) -> F64? {
  first_crossing(corner, places.map(((x, y)) => point(F64(x), F64(y))))
}

test "the crossing that counts is the nearest to the path's start, whichever was drawn first" {
  expect crossing_of([(35, 5), (25, 5)]) == 35.0
  expect crossing_of([(35, 5), (15, 5), (15, -5)]) == 15.0
  expect crossing_of([(15, -5), (15, 5), (35, 5)]) == 15.0
  expect crossing_of([(24, -5), (24, 5), (6, 5), (6, -5)]) == 6.0
}

test "a line crosses at a corner of either path, but not if it stops short or runs alongside" {
  expect crossing_of([(25, 5), (35, -5)]) == 30.0
  expect crossing_of([(15, -5), (15, 0), (20, 5)]) == 15.0
  expect crossing_of([(15, -5), (15, -1)]) is none and crossing_of([(0, -1), (30, -1)]) is none
  expect crossing_of([(15, 0)]) is none and crossing_of([(15, 0), (15, 0)]) is none
}
