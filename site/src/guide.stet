// A guide is a drawn lock, tidied up so that the strands around it can follow it.
import ./face { beside_face, chin, eye_level, face_clearance }
import ./geometry {
  Point, bearing, distance, ease, mix, path_length, point, polar, resample, shorten, smooth,
  turn_between,
}
import ./scalp { hairline, head_radius }
import ./style { Dye, Lock, in_units }

// How many segments a guide or a loose strand has.
pub const steps = 32

// How much of a lock decides which way it sweeps.
const sweep_length = 55.0

// A lock that's beside the face has fallen once it's this far below its peak, or below the eyes.
const least_drop = 30.0

// Hair sets off round the head to the left or the right, out from it, or forward over the face.
pub type Sweep = left | right | out | forward

pub type Side = left | right

// How a lock sets off, and the side of the head that it falls to. A spike or a fringe has no fall.
pub data Course { sweep: Sweep, fall: Side? = none }

// A lock goes to the side where it falls, however it sets off.
pub fn Course.side(self) -> Side? {
  claim if @fall is not none { result == @fall }

  match (@fall, @sweep) {
    (some(side), _) => side
    (none, :left) => Side.left
    (none, :right) => Side.right
    (none, :out | :forward) => none
  }
}

// `clearance` is 1 for a guide that stays off the face, and less the further it goes over it.
pub data Guide { path: List<Point>, course: Course, clearance: F64, dye: Dye }

pub fn Guide.new(lock: Lock) -> Guide {
  claim result.dye == lock.dye
  claim result.course == Course { sweep: sweep_of(result.path), fall: fall_of(result.path) }

  drawn = lock.spots.map(spot => spot.to_point())
  path = resample(smooth(smooth(smooth(drawn))), steps)
  clearance = path.map(at => min(face_clearance(at), 1.0)).min() else 1.0
  course = Course { sweep: sweep_of(path), fall: fall_of(path) }
  Guide { path, course, clearance, dye: lock.dye }
}

// What's left of a lock's dotted line. Strands still follow all of it, so a cut moves none of them.
pub fn dotted_line(lock: Lock) -> List<Point> {
  path = Guide(lock).path
  if lock.dotted is some(length) { shorten(path, in_units(length)) } else { path }
}

// "Out" is measured from the chin rather than the middle of the head, so that a straight fringe
// sweeps forward all the way across.
fn sweep_of(path: [Point]) -> Sweep {
  require path.size > 0

  // It goes by the first point that's 55 from the start, or else by the tip.
  claim every i in 0..path.size {
    if is_set_off(path, i) and every j in 0..i { not is_set_off(path, j) } {
      sweeps(
        result,
        turn_between(bearing(path[0] - point(0.0, 100.0)), bearing(path[i] - path[0])).to_degrees(),
      )
    }
  }

  start = path[0]
  ahead = path.first_where(here => distance(here, start) >= sweep_length) else path[path.size - 1]
  degrees = turn_between(bearing(start - chin), bearing(ahead - start)).to_degrees()
  if degrees.abs() < 45.0 { return :out }
  if degrees.abs() > 150.0 { return :forward }
  if degrees < 0.0 { :left } else { :right }
}

spec fn is_set_off(path: [Point], i: Int) -> Bool {
  require 0 <= i < path.size

  distance(path[i], path[0]) >= 55.0 or i == path.size - 1
}

// Whether a sweep is right for a lock that sets off at this angle, clockwise from straight out.
spec fn sweeps(sweep: Sweep, degrees: F64) -> Bool {
  degrees.is_nan() or match sweep {
    :out => -45.0 < degrees < 45.0
    :left => -150.0 <= degrees <= -45.0
    :right => 45.0 <= degrees <= 150.0
    :forward => degrees < -150.0 or degrees > 150.0
  }
}

// The last fall counts, since an arch may dip on its way over the head. Nothing counts after the
// chin, since long hair may curl under it to the other side.
fn fall_of(path: [Point]) -> Side? {
  require path.size > 0

  claim is_last_fall(result, path, path.size)

  var peak = path[0].y, fall: Side? = none
  for i, here in path {
    invariant identical(peak, peak_before(path, i))
    invariant every j in 0..i { not (path[j].y > 100.0) }
    invariant is_last_fall(fall, path, i)

    peak = min(peak, here.y)
    has_drooped = here.length() > head_radius and here.y - peak >= least_drop
    is_down_past_eyes = here.y > eye_level and here.y > peak
    if here.x.abs() >= beside_face and (has_drooped or is_down_past_eyes) { fall = side_of(here.x) }
    if here.y > chin.y { break }
  }

  fall
}

// Whether `fall` is the side of the last point before number `end` that has fallen, if any has.
spec fn is_last_fall(fall: Side?, path: [Point], end: Int) -> Bool {
  require 0 <= end <= path.size

  (fall is none) == every i in 0..end { not has_fallen(path, i) } and every i in 0..end {
    if has_fallen(path, i) and every later in i + 1..end { not has_fallen(path, later) } {
      fall == if path[i].x <= -50.0 { Side.left } else { Side.right }
    }
  }
}

// README.md's rule: to one side, and not yet past the chin, it has come down either 30 from the
// peak so far, outside the head, or below the eyes.
spec fn has_fallen(path: [Point], i: Int) -> Bool {
  require 0 <= i < path.size

  peak = peak_before(path, i + 1)
  ((path[i].y - peak >= 30.0 and path[i].length() > 100.0)
      or (path[i].y > 12.0 and path[i].y > peak))
    and (path[i].x <= -50.0 or path[i].x >= 50.0)
    and every j in 0..i { not (path[j].y > 100.0) }
}

spec fn peak_before(path: [Point], end: Int) -> F64 {
  require path.size > 0, 0 <= end <= path.size

  if end == 0 { path[0].y } else { min(peak_before(path, end - 1), path[end - 1].y) }
}

fn side_of(offset: F64) -> Side {
  if offset < 0.0 { :left } else { :right }
}

// Whether the guide falls to the side of its start that a root is on.
pub fn Guide.falls_toward(self, root_bearing: F64) -> Bool {
  @course.fall is some(side) and side == side_of(root_bearing - bearing(@path[0]))
}

// Where along the guide a strand from `root` joins it, and how far away that counts as being.
// Joining further along counts as further away, and leaves the strand at least half of the guide.
pub fn Guide.join_from(self, root: Point) -> (Int, F64) {
  step_cost = distance(@path[0], @path[1]) * 0.3
  var best = (0, distance(@path[0], root))
  for i in 1..=steps / 2 {
    cost = distance(@path[i], root) + F64(i) * step_cost
    if cost < best.1 { best = (i, cost) }
  }

  best
}

// The path that a strand from `root` would take if this were the only guide.
pub fn Guide.follow_from(self, root: Point) -> List<Point> {
  rest = resample(@path[@join_from(root).0..], steps)
  match @course.sweep {
    :forward if @course.fall is none => hang_beside(rest, root)
    :out => stand_beside(rest, root)
    :forward | :left | :right => comb_into(rest, root)
  }
}

fn progress(step: Int) -> F64 { F64(step) / F64(steps) }

// A fringe hangs parallel to its guide, and ends nearly level with it. A lock that falls can't be
// followed this way, since the hair from the middle would hang through the face.
fn hang_beside(path: [Point], root: Point) -> List<Point> {
  offset = root - path[0]
  List.filled_by(path.size, i => path[i] + point(offset.x, offset.y * mix(1.0, 0.15, progress(i))))
}

// A spike is its guide turned round the head, leaning toward it to make a tuft. A long one goes on
// to meet its guide, or it would curl round under the chin.
fn stand_beside(path: [Point], root: Point) -> List<Point> {
  turn = turn_over_crown(path[0], root)
  lean = (turn * 0.75).clamp(-0.2, 0.2)
  rise = root.length() - path[0].length()
  length = path_length(path)
  List.filled_by(path.size, i => {
    apart = 1.0 - 0.9 * ease(length * progress(i), 60.0, 320.0)
    orbit(path[i], (turn - lean * progress(i)) * apart, rise * mix(1.0, 0.3, progress(i)))
  })
}

// Swept hair goes round the head until it meets its guide, which keeps it off the face.
fn comb_into(path: [Point], root: Point) -> List<Point> {
  turn = turn_over_crown(path[0], root)
  rise = root.length() - path[0].length()

  // Hair from the crown lies on top of hair from the hairline, which gives the lock its body.
  low = hairline(bearing(root))
  layer = mix(-13.0, 17.0, (root.length() - low) / (head_radius - low))
  flare = point((path[path.size - 1].x / head_radius).clamp(-1.0, 1.0) * layer * 1.3, 0.0)
  List.filled_by(path.size, i => {
    merged = ease(progress(i), 0.0, 0.6)
    lag = turn * mix(0.06, 1.0, (1.0 - progress(i)).powi(2))
    orbit(path[i], lag, mix(rise, layer, merged)) + flare * progress(i).powi(2)
  })
}

// How far round the head one point is from another. From ear to ear, the shortest turn could go
// under the chin.
fn turn_over_crown(from: Point, to: Point) -> F64 { bearing(to) - bearing(from) }

// Moves a point round the head by `turn`, and away from it by `rise`.
fn orbit(at: Point, turn: F64, rise: F64) -> Point { polar(bearing(at) + turn, at.length() + rise) }
