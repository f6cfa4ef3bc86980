import ./geometry { point }

test "every root is on the head, above the eyes, and in a place of its own" {
  expect roots.size == 600
  expect roots.all(root => 55.0 <= root.at.length() <= 100.0 and root.at.y < 0.0)
  expect Set.of(roots.map(root => (root.at.x.bits(), root.at.y.bits()))).size == 600
}

test "half of the roots are on each side" { expect roots.count(root => root.at.x < 0.0) == 300 }

test "adjacent roots are close together" {
  expect adjacent_roots.size == 50 * 11 + 49 * 12
  expect adjacent_roots.all(((a, b)) => (roots[a].at - roots[b].at).length() < 20.0)
}

test "no two roots that are next to each other are left out of the adjacent ones" {
  listed = Set.of(adjacent_roots)
  for a in 0..600 {
    for b in a + 1..600 {
      apart = (a / 12 - b / 12).abs() + (a % 12 - b % 12).abs()
      expect listed.has((a, b)) == (apart == 1)
    }
  }
}

test "a stroke may begin just off the scalp, but not on the face or in the sky" {
  expect is_near_scalp(point(0.0, -80.0)) and is_near_scalp(point(0.0, -115.0))
  expect not is_near_scalp(point(0.0, 0.0)) and not is_near_scalp(point(0.0, 90.0))
  expect not is_near_scalp(point(0.0, -140.0))
}
