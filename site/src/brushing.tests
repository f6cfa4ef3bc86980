import random
import ./bundle { catches }
import ./charge { Forces }
import ./geometry { distance, point, polar }
import ./hair { Hair }
import ./ideas { Idea }
import ./samples { features, fingerprint, has_clear_face, is_over_face, scribbles, tip_of }
import ./style { Coordinate, Lock, Spot, Style, Tie, TieKind }

const long = Idea.long.style(:tan)
const fringed = Style { ..long, locks: long.locks + [Lock.through([(0, -78), (0, -22)])] }

fn tied(style: Style, x: Coordinate, y: Coordinate, kind: TieKind = :ponytail) -> Style {
  Style { ..style, ties: style.ties + [Tie { at: Spot { x, y }, kind }] }
}

fn count_over_face(style: Style) -> Size {
  Hair.grow(style).strands.count(strand => is_over_face(strand.path))
}

test "a tie above a fringe leaves the face clear, and holds its hair through three trips" {
  expect count_over_face(fringed) == 0 and count_over_face(tied(fringed, 25, -65)) == 0
  hair = Hair.grow(tied(fringed, 25, -65))
  band = hair.bundles[0].top
  expect band.center == Spot { x: 25, y: -65 } and hair.tied_count() == 331
  for i, path in hair.pose(Forces { charge: 3.0 }) {
    if hair.strands[i].bundle is none { continue }
    expect distance(path[band.step], point(25.0, -65.0)) <= F64(band.radius)
    expect tip_of(hair.strands[i]).x > 50.0
  }
}

test "a braid on Bob's forehead, and a tie on Long's, leave the face clear" {
  style = each(tied(Idea.bob.style(:tan), 25, -70, kind: :braid), tied(long, 0, -55))
  expect count_over_face(style) == 0
}

test "a tail that's clear, a tie near an eye, and hair drawn over the face are left as they lie" {
  expect fingerprint(tied(long, 0, -100)) == 2361202773
  expect fingerprint(tied(long, 50, 0)) == 3650607594
  over_face = Style { locks: [Lock.through([(20, -70), (20, 200)])] }
  expect fingerprint(tied(over_face, 20, -70)) == 1489662128
}

// A ready-made style, a fringed one or a scribble, with no ties.
fn untied(seed: u16) -> Style {
  if seed % 2 == 1 { return Style { locks: scribbles(seed).locks } }
  choices = Idea.all.map(idea => Style { locks: idea.style(:tan).locks }) + [fringed]
  choices[Int(seed / 2) % choices.size]
}

// A tap somewhere all round the face, from 60 to 120 away from the nearest feature.
fn tap_round_face(edit rng: random.Rng) -> Tie {
  loop {
    at = Spot.near(features[rng.below(5)] + polar(rng.float() * 6.3, 60.0 + rng.float() * 60.0))
    if features.all(feature => distance(feature, at.to_point()) >= 60.0) {
      return Tie { at, kind: if rng.chance(0.5) { :braid } else { :ponytail } }
    }
  }
}

test "a clear face stays clear, whatever ties are tapped 60 or more from its features" (seed: u16) {
  set_time_limit(120s)
  var style = untied(seed), rng = random.new(seed)
  if not has_clear_face(Hair.grow(style)) { return }
  for _ in 0..rng.between(1, 8) { style.ties.push(tap_round_face(edit rng)) }
  expect count_over_face(style) == 0
}
