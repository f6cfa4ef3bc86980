// Brushing a tail or a braid aside, where it would cover the face.
import math { pi }
import ./bundle { Bundle, Radius, tail_steps }
import ./face { brushed_tail_edge, covers_face, leaves_room, nose }
import ./found { is_as_tied, length_when_tied }
import ./geometry { Point, nearest, path_length, point }
import ./plait_length { shorten_after_cuts, shorten_when_tied }
import ./routing { tail_at, tail_of }
import ./strand { Strand }
import ./style { Tie, TieKind }

// A tail turns more gently than it's wide, so its inner edge has no corner.
const bend_radius = 90.0

// The bundle along `tail` if that leaves the face clear, or else along the first brushed curve that
// does.
pub fn keep_off_face(tail: [Point], tie: Tie, radius: Radius, caught: [Strand]) -> Bundle {
  require tail.size == tail_steps + 1

  claim result.tie == tie and result.lie != :on_purpose
  claim every strand in caught { not covers_face(tail_at(result, strand, strand.cut?.length)) }

  // A tail that's clear already stays as it is.
  claim if shorten_when_tied(Bundle.along(tail, tie, radius, :clear), caught) returns tied
      and shorten_after_cuts(tied, caught) returns plain
      and every strand in caught {
        not covers_face(tail_at(tied, strand, length_when_tied(tie, strand)))
          and not covers_face(tail_at(plain, strand, strand.cut?.length))
      } {
    identical(result, plain)
  }

  unbrushed = Bundle.along(tail, tie, radius, :clear)
  if shortened_if_clear(unbrushed, caught, path => not covers_face(path)) is some(clear) {
    return clear
  }

  angles = brushing_angles(tail, F64(radius) * widest(tie.kind))

  // Strands are shorter in a sleek tail than in a wide or a curly one, so it hangs a little lower.
  length = path_length(unbrushed.spine)
  trial = Bundle.along(brush(tail, angles[0], length), tie, radius, :brushed)
  stretch = (hair_length(unbrushed, caught) / hair_length(trial, caught)).clamp(1.0, 1.08)
  for angle in angles {
    brushed = Bundle.along(brush(tail, angle, length * stretch), tie, radius, :brushed)
    if shortened_if_clear(brushed, caught, path => leaves_room(path)) is some(clear) {
      return clear
    }
  }

  panic("a tail that sets off away from the face has room")
}

// A bundle with its plait shortened, if every tail was clear when it was tied and still is. A cut
// across a plait makes a new tuft, which could come nearer to the face.
fn shortened_if_clear(bundle: Bundle, caught: [Strand], is_clear: fn([Point]) -> Bool) -> Bundle? {
  claim if result is some(shortened) {
    shortened.tie == bundle.tie
      and shortened.lie == bundle.lie
      and every it in caught { is_clear(tail_at(shortened, it, it.cut?.length)) }
  }

  tied = shorten_when_tied(bundle, caught)
  if not caught.all(it => is_clear(tail_at(tied, it, length_when_tied(tied.tie, it)))) {
    return none
  }

  if is_as_tied(tied.tie, caught) { return tied }
  cut = shorten_after_cuts(tied, caught)
  if caught.all(it => is_clear(tail_at(cut, it, it.cut?.length))) { cut } else { none }
}

fn hair_length(bundle: Bundle, strands: [Strand]) -> F64 {
  strands.sum(strand => path_length(tail_of(bundle, strand)))
}

// About how far a tail reaches to either side of its spine, in radii of its band.
table widest(kind: TieKind) -> F64 {
  :ponytail => 2.9
  :braid    => 1.7
}

// The ways that a tail could be brushed, best first. Each is the angle that it sets off at, from
// straight down, and is negative for the left.
fn brushing_angles(tail: [Point], half_width: F64) -> List<F64> {
  // Near the middle of the forehead, the nearer side also goes by where the tail passes the nose.
  lean = if tail[0].y < 0.0 { tail[nearest(tail, nose)].x.clamp(-24.0, 24.0) } else { 0.0 }
  side = if tail[0].x + lean < 0.0 { -1.0 } else { 1.0 }
  sideways = max(brushed_tail_edge + half_width - tail[0].x * side, 0.0)
  best = (1.0 - sideways / bend_radius).acos()
  others = List.filled_by(19, i => pi * F64(i) / 18.0).sorted_by(angle => (angle - best).abs())
  ([best] + others).map(angle => angle * side)
}

// A tail with the same start, which sets off at `angle` and bends until it hangs straight down.
fn brush(tail: [Point], angle: F64, length: F64) -> List<Point> {
  List.filled_by(tail.size, i => {
    along = length * F64(i) / F64(tail.size - 1)
    bent = min(along, angle.abs() * bend_radius)
    now = angle.abs() - bent / bend_radius
    round = point((now.cos() - angle.cos()) * angle.sign(), angle.abs().sin() - now.sin())
    tail[0] + round * bend_radius + point(0.0, along - bent)
  })
}
