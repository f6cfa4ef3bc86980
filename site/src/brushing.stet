// The curves that keep a tie's hair off the face.
import math { pi }
import ./face { closest_pass, covering, nose }
import ./geometry { Point, direction_of, nearest, point }

// A tail turns more gently than it's wide, so its inner edge has no corner.
const bend_radius = 90.0

// How far from the middle the inner edge of a brushed tail should hang.
const cheek = 72.0

// The ways that a tail could be brushed, best first. Each is the angle that it sets off at, from
// straight down, and is negative for the left.
pub fn brushing_angles(tail: [Point], half_width: F64) -> List<F64> {
  // Near the middle of the forehead, the nearer side also goes by where the tail passes the nose.
  lean = if tail[0].y < 0.0 { tail[nearest(tail, nose)].x.clamp(-24.0, 24.0) } else { 0.0 }
  side = if tail[0].x + lean < 0.0 { -1.0 } else { 1.0 }
  sideways = max(cheek + half_width - tail[0].x * side, 0.0)
  best = (1.0 - sideways / bend_radius).acos()
  others = List.filled_by(19, i => pi * F64(i) / 18.0).sorted_by(angle => (angle - best).abs())
  ([best] + others).map(angle => angle * side)
}

// A tail with the same start, which sets off at `angle` and bends until it hangs straight down.
pub fn brush(tail: [Point], angle: F64, length: F64) -> List<Point> {
  List.filled_by(tail.size, i => {
    along = length * F64(i) / F64(tail.size - 1)
    bent = min(along, angle.abs() * bend_radius)
    now = angle.abs() - bent / bend_radius
    round = point((now.cos() - angle.cos()) * angle.sign(), angle.abs().sin() - now.sin())
    tail[0] + round * bend_radius + point(0.0, along - bent)
  })
}

// Pulls a strand from its `own` course to a `pulled` one a little at a time, and bows it round any
// feature that it meets, so that it stays on the side of it where it was.
pub fn steer(own: [Point], pulled: [Point]) -> List<Point> {
  require own.size == pulled.size

  var path = List.filled_by(own.size, i => own[i])
  for _ in 0..12 {
    for i in 0..path.size { path[i] += (pulled[i] - own[i]) / 12.0 }
    for _ in 0..40 {
      pass = closest_pass(path) else break
      if pass.gap > covering + 1.0 { break }
      away = direction_of(pass.offset) else point(1.0, 0.0)
      for i in 1..path.size - 1 {
        nearness = (-((F64(i) - pass.along) / 3.0).powi(2)).exp()
        path[i] += away * nearness * min(F64(min(i, path.size - 1 - i)) / 2.0, 1.0)
      }
    }
  }

  path
}
