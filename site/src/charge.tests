import ./geometry { distance, distance_to, path_length, point }
import ./hair { Hair }
import ./ideas { Idea }
import ./samples { half_head_band, left_lock, left_tie, right_braid, right_lock, top_band_step }
import ./style { Style }

// The average distance between the tips of strands that are next to each other in the list.
fn spread(paths: [List<Point>]) -> F64 {
  path_length(paths.map(path => path[path.size - 1])) / F64(paths.size)
}

test "static pushes neighboring tips apart" {
  hair = Hair.grow(each(Idea.long, Idea.pigtails, Idea.spikes).style(:tan))
  spreads = [0.0, 1.0, 8.0].map(charge => spread(hair.pose(Forces { charge })))
  expect spreads[0] < spreads[1] and spreads[0] < spreads[2]
}

test "hanging hair stands higher after each trip, and ends up above the head" {
  hair = Hair.grow(Style { locks: [left_lock, right_lock] })
  heights = List.filled_by(9, trips => {
    hair.pose(Forces { charge: F64(trips) }).sum(path => -path[path.size - 1].y) / 600.0
  })

  for trips in 1..9 { expect heights[trips] > heights[trips - 1] }
  expect heights[0] < -100.0 and heights[8] > 100.0
}

test "static and wind never stretch a strand" {
  hair = Hair.grow(Style { locks: [left_lock, right_lock], ties: [left_tie] })
  for i, path in hair.pose(Forces { charge: each(0.5, 3.0, 1e9), wind: -1.0, seconds: 2.0 }) {
    expect path_length(path).is_near(path_length(hair.strands[i].path), 1e-6)
  }
}

test "a million trips don't pull a strand out of a tie, or unpick a braid" {
  hair = Hair.grow(Style { locks: [left_lock, right_lock], ties: [left_tie, right_braid] })
  for i, path in hair.pose(Forces { charge: 1e6 }) {
    expect distance(path[top_band_step], point(path[0].x.sign() * 118.0, 30.0)) <= half_head_band
    expect path.last() != hair.strands[i].path.last()
    if path[0].x > 0.0 { expect path[..26] == hair.strands[i].path[..26] }
  }
}

test "the wind blows hanging hair its own way" {
  hair = Hair.grow(Style { locks: [left_lock, right_lock] })
  for i, path in hair.pose(Forces { wind: -1.0 }) { expect path[32].x < hair.strands[i].path[32].x }
}

test "charged curls rise away from the face, and don't tangle over it" {
  hair = Hair.grow(Idea.curls.style(:tan))
  paths = hair.pose(Forces { charge: each(1.0, 2.0, 4.0) })
  expect paths.count(path => distance_to(path, point(0.0, 36.0)) < 45.0) == 0
}
