// Points and paths in the plane. As on a canvas, y points down, so angles run clockwise.
import math { pi, tau }
import vectors { Vec2 }

pub type Point = Vec2<F64>

pub fn point(x: F64, y: F64) -> Point { Vec2 { x, y } }

// A bearing is an angle in radians, clockwise from straight up.
pub fn bearing(offset: Point) -> F64 { offset.x.atan2(-offset.y) }

pub fn polar(angle: F64, length: F64) -> Point {
  point(angle.sin() * length, -angle.cos() * length)
}

// The shortest turn from one bearing to another, which is negative if it's counterclockwise.
pub fn turn_between(from: F64, to: F64) -> F64 { (to - from + pi).floor_mod(tau) - pi }

pub fn distance(a: Point, b: Point) -> F64 { (a - b).length_squared().sqrt() }

// An offset scaled to a length of 1, or none if it's too short or too long to scale well.
pub fn direction_of(offset: Point) -> Point? {
  claim if result is some(unit) { is_unit(unit) }

  if not (offset.x.abs() <= 1e6 and offset.y.abs() <= 1e6) { return none }
  length = offset.length_squared().sqrt()
  if length < 1e-6 { return none }
  point(offset.x / length, offset.y / length)
}

pub spec fn is_unit(offset: Point) -> Bool {
  offset.x.abs() <= 1.001
    and offset.y.abs() <= 1.001
    and 0.999 <= offset.x * offset.x + offset.y * offset.y <= 1.001
}

pub fn mix(from: F64, to: F64, share: F64) -> F64 { from + (to - from) * share }

// Rises smoothly from 0 to 1 as `value` goes from `start` to `end`.
pub fn ease(value: F64, start: F64, end: F64) -> F64 {
  share = ((value - start) / (end - start)).clamp(0.0, 1.0)
  share * share * (3.0 - 2.0 * share)
}

pub fn path_length(path: [Point]) -> F64 {
  claim if path.size <= 1 { result == 0.0 }

  var length = 0.0
  for i in 1..path.size { length += distance(path[i - 1], path[i]) }
  length
}

// The same path, as `steps` steps of equal length.
pub fn resample(path: [Point], steps: Size) -> List<Point> {
  require path.size > 0, steps > 0

  spacing = path_length(path) / F64(steps)
  var points: List<Point> = [path[0]]
  var walked = 0.0
  for i in 1..path.size {
    length = distance(path[i - 1], path[i])
    while points.size < steps and F64(points.size) * spacing < walked + length {
      points.push(path[i - 1].mix(path[i], (F64(points.size) * spacing - walked) / length))
    }

    walked += length
  }

  while points.size <= steps { points.push(path[path.size - 1]) }
  points
}

// As much of a path as fits in `length`, from its start.
pub fn shorten(path: [Point], length: F64) -> List<Point> {
  require path.size > 0, length >= 0.0

  claim path_length(result) <= length

  // All but its tip are the path's own points.
  claim 1 <= result.size <= path.size and identical(result[0], path[0])
  claim every i in 0..result.size - 1 { identical(result[i], path[i]) }

  var kept: List<Point> = [path[0]]
  var walked = 0.0
  for i in 1..path.size {
    step = distance(path[i - 1], path[i])
    if walked + step <= length {
      kept.push(path[i])
      walked += step
    } else {
      // It stops a whisker early, so that rounding can't make it too long.
      kept.push(path[i - 1].mix(path[i], (length - walked - 1e-9) / step))
      break
    }
  }

  // This is only for rounding, and lets the claim be proved.
  while kept.size > 1 and not (path_length(kept) <= length) { kept.truncate(kept.size - 1) }

  kept
}

// How far along `path` it's first crossed by `line`.
pub fn first_crossing(path: [Point], line: [Point]) -> F64? {
  var walked = 0.0
  for i in 1..path.size {
    (from, to) = (path[i - 1], path[i])
    var first: F64? = none
    for j in 1..line.size {
      share = share_at_crossing(from, to, line[j - 1], line[j]) else continue
      first = min(share, first else 1.0)
    }

    if first is some(share) { return walked + share * distance(from, to) }
    walked += distance(from, to)
  }

  none
}

// How far along the stretch `from` `to` the one from `start` to `end` meets it, from 0 to 1.
fn share_at_crossing(from: Point, to: Point, start: Point, end: Point) -> F64? {
  (before, after) = (offside(start, end, from), offside(start, end, to))
  if before * after > 0.0 or before == after { return none }
  if offside(from, to, start) * offside(from, to, end) > 0.0 { return none }
  before / (before - after)
}

// This is 0 on the line through `from` and `to`, and grows with a different sign on each side.
fn offside(from: Point, to: Point, at: Point) -> F64 {
  (to.x - from.x) * (at.y - from.y) - (to.y - from.y) * (at.x - from.x)
}

// Rounds off a path's corners, and leaves its ends where they are.
pub fn smooth(path: [Point]) -> List<Point> {
  require path.size > 0

  var rounded: List<Point> = [path[0]]
  for i in 1..path.size {
    if i > 1 { rounded.push(path[i - 1].mix(path[i], 0.25)) }
    rounded.push(if i == path.size - 1 { path[i] } else { path[i - 1].mix(path[i], 0.75) })
  }

  rounded
}

// The position in `path` of the point that's closest to `target`.
pub fn nearest(path: [Point], target: Point) -> Size {
  require path.size > 0
  claim result < path.size
  claim every here in path {
    gap = (here - target).length_squared()
    if gap.is_finite() { (path[result] - target).length_squared() <= gap }
  }

  var best: Size = 0, least = F64.infinity()
  for i, here in path {
    gap = (here - target).length_squared()
    if gap < least {
      best = i
      least = gap
    }
  }

  best
}

pub fn distance_to(path: [Point], target: Point) -> F64 {
  distance(path[nearest(path, target)], target)
}

// The smallest upright box round some points. If there are none, it overlaps nothing.
pub data Bounds { low: Point, high: Point }

pub fn Bounds.new(points: [Point]) -> Bounds {
  var low = point(F64.infinity(), F64.infinity()), high = -low
  for at in points {
    low = low.min(at)
    high = high.max(at)
  }

  Bounds { low, high }
}

pub fn Bounds.widened(self, margin: F64) -> Bounds {
  Bounds { low: @low - point(margin, margin), high: @high + point(margin, margin) }
}

pub fn Bounds.overlaps(self, other: Bounds) -> Bool {
  @low.x <= other.high.x
    and other.low.x <= @high.x
    and @low.y <= other.high.y
    and other.low.y <= @high.y
}
