import ./scalp { roots }
import ./style { Coordinate }

fn guide(places: [(Coordinate, Coordinate)]) -> Guide { Guide(Lock.through(places)) }

expect guide([(0, -90), (-90, -60)]).sweep == :left
expect guide([(0, -90), (60, -30)]).sweep == :right
expect guide([(70, -70), (140, -140)]).sweep == :out
expect guide([(-45, -70), (-45, -20)]).sweep == :forward

test "hair that hangs down by an ear sweeps round that side of the head" {
  expect guide([(-95, -20), (-95, 100)]).sweep == :left
  expect guide([(95, -20), (95, 100)]).sweep == :right
}

test "a strand sets off from its own root, whatever it follows" (lock: Lock, index: u16) {
  root = roots[index % 600].at
  path = Guide(lock).follow_from(root)
  expect path.size == steps + 1 and path.all(here => here.is_finite())
  expect distance(path[0], root) < 1e-6
}

test "hair that's combed over goes round the face and not across it" {
  over = guide([(0, -100), (-70, -85), (-112, -20), (-118, 120)])
  for root in roots {
    expect over.follow_from(root.at).all(here => distance(here, point(0.0, 25.0)) > 60.0)
  }
}

test "hair that rises and then falls a long way ends near the tip of its guide" {
  plume = guide([(0, -95), (20, -170), (90, -200), (170, -120), (190, 60)])
  expect roots.all(root => distance(plume.follow_from(root.at)[steps], point(190.0, 60.0)) < 40.0)
}
