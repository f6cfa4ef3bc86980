import ./scalp { roots }
import ./style { Coordinate }

fn guide(places: [(Coordinate, Coordinate)]) -> Guide { Guide(Lock.through(places)) }

expect guide([(0, -90), (-90, -60)]).course.sweep == :left
expect guide([(0, -90), (60, -30)]).course.sweep == :right
expect guide([(70, -70), (140, -140)]).course.sweep == :out
expect guide([(-45, -70), (-45, -20)]).course.sweep == :forward

// The sweep of a straight line. Its bearing is in degrees, clockwise from straight up.
fn sweep_from(start: Point, degrees: F64) -> Sweep {
  sweep_of([start, start + polar(degrees.to_radians(), 60.0)])
}

test "a sweep is out within 45 degrees of straight out, and forward beyond 150" {
  // Straight out is away from the chin, which from these two temples is 30 degrees off upright.
  (start, straight_out) =
    each((point(0.0, -90.0), 0.0), (point(80.83, -40.0), 30.0), (point(-80.83, -40.0), -30.0))
  turns = [0.0, 44.9, 45.1, 149.9, 150.1, 180.0]
  expect turns.map(turn => sweep_from(start, straight_out + turn))
    == [:out, :out, :right, :right, :forward, :forward]
  expect turns.map(turn => sweep_from(start, straight_out - turn))
    == [:out, :out, :left, :left, :forward, :forward]
}

test "a drawn lock's sweep changes at the same angles" {
  expect [99, 101, -99, -101].map(x => guide([(0, -90), (x, -190)]).course.sweep)
    == [:out, :right, :out, :left]
  expect [57, 58, -57, -58].map(x => guide([(0, -90), (x, 10)]).course.sweep)
    == [:forward, :right, :forward, :left]
}

test "a sweep goes by the first 55 of a lock, or by all of a shorter one" {
  (start, far_left) = (point(0.0, -90.0), point(-200.0, -150.0))
  expect sweep_of([start, point(0.0, -145.0), far_left]) == :out
  expect sweep_of([start, point(0.0, -144.9), far_left]) == :left
  expect sweep_of([start, point(0.0, -100.0), point(30.0, -100.0)]) == :right
}

test "hair that hangs down by an ear sweeps round that side of the head" {
  expect guide([(-95, -20), (-95, 100)]).course.sweep == :left
  expect guide([(95, -20), (95, 100)]).course.sweep == :right
}

test "an arch falls once it's 30 below its peak and 50 from the middle" {
  // Each peak is level, so that smoothing doesn't lower it.
  wide: List<(Coordinate, Coordinate)> = [(0, -90), (0, -200), (100, -200)]
  expect guide(wide + [(150, -171)]).course.fall is none
  expect guide(wide + [(150, -170)]).course == Course { sweep: :out, fall: :right }
  narrow: List<(Coordinate, Coordinate)> = [(0, -90), (0, -200), (-30, -200)]
  expect guide(narrow + [(-49, -120)]).course.fall is none
  expect guide(narrow + [(-50, -120)]).course.fall == :left
}

test "a fall counts just outside the head, and up to the first point past the chin" {
  expect fall_of([point(0.0, -95.0), point(80.0, -60.0)]) is none
  expect fall_of([point(0.0, -95.0), point(80.1, -60.0)]) == :right
  expect fall_of([point(0.0, -95.0), point(-90.0, 100.0), point(90.0, 150.0)]) == :right
  expect fall_of([point(0.0, -95.0), point(-90.0, 100.1), point(90.0, 150.0)]) == :left
}

test "a lock that comes down past the eyes falls, even inside the head's outline" {
  expect guide([(50, -60), (50, 12)]).course == Course { sweep: :forward }
  expect guide([(50, -60), (50, 13)]).course == Course { sweep: :forward, fall: :right }
  expect guide([(49, -60), (49, 13)]).course == Course { sweep: :forward }
  expect guide([(100, 20), (180, -60)]).course == Course { sweep: :out }
}

test "a fringe falls to neither side" {
  expect guide([(-60, -70), (-65, -10)]).course == Course { sweep: :forward }
  expect guide([(20, -70), (20, 200)]).course == Course { sweep: :forward }
}

test "a lock falls where it comes down past the head, and not where it dips or curls under" {
  expect guide([(80, -50), (130, -230), (40, -140), (-130, -130), (-150, 80)]).course.fall == :left
  expect guide([(0, -90), (-60, -170), (-150, -60), (-120, 150), (90, 170)]).course.fall == :left
}

test "a guide begins and ends where its lock was drawn" (lock: Lock) {
  path = Guide(lock).path
  expect path.size == 33 and path[0] == lock.spots[0].to_point()
  expect path[32] == lock.spots[lock.spots.size - 1].to_point()
}

test "a strand sets off from its own root, whatever it follows" (lock: Lock, index: u16) {
  root = roots[index % 600].at
  path = Guide(lock).follow_from(root)
  expect path.size == steps + 1 and path.all(here => here.is_finite())
  expect distance(path[0], root) < 1e-6
}

test "hair that's combed over goes round the face and not across it" {
  over = guide([(0, -100), (-70, -85), (-112, -20), (-118, 120)])
  for root in roots {
    expect over.follow_from(root.at).all(here => distance(here, point(0.0, 25.0)) > 60.0)
  }
}

test "hair that rises and then falls a long way ends near the tip of its guide" {
  plume = guide([(0, -95), (20, -170), (90, -200), (170, -120), (190, 60)])
  expect roots.all(root => distance(plume.follow_from(root.at)[steps], point(190.0, 60.0)) < 40.0)
}
