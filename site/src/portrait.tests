fn album_of(trips: [Size]) -> List<Size> {
  var album = Album {}
  for count in trips { album.add(Portrait { style: Style {}, trips: count }) }
  album.portraits.map(kept => kept.trips)
}

expect album_of([1, 2, 3, 4, 5, 6, 7]) == [7, 6, 5, 4, 3, 2]
expect album_of([1, 2, 1]) == [1, 2]

test "the frame takes in the longest strands, with a margin" {
  camera = frame_round([[point(-400.0, 0.0)], [point(300.0, -200.0)]])
  expect camera == Camera { center: point(-50.0, -170.0), span: 760.0 }
}

test "a portrait reads in the order that things happened" {
  words =
    Portrait { style: Style {}, trips: 3 }.prints().map(print => "{print.title} {print.caption}")
  expect words == ["Before the slide", "After 3 trips down the slide"]
}
