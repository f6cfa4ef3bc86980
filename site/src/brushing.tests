import random
import test_tabs
import ./charge { Forces }
import ./geometry {
  bearing, direction_of, distance, distance_to, path_length, polar, resample, turn_between,
}
import ./guide { Guide }
import ./hair { Hair }
import ./ideas { Idea }
import ./playing {
  color_at, draw, in_before_print, open_page, ride, tally, tan_skin, touch_the_railing, yellow_band,
}
import ./portrait { Portrait }
import ./samples {
  bob, count_over_face, features, fingerprint, hanging, has_clear_face, is_over_face, left_lock,
  long, scribbles, tip_of, top_band_step, with_tie,
}
import ./scalp { Quirks, roots }
import ./strand { Cut }
import ./style { Found, Lock, Spot, Style, Tie, TieKind, length_left }

const fringed = Style { ..long, locks: long.locks + [Lock.through([(0, -78), (0, -22)])] }

test "a tie above a fringe leaves the face clear, and holds its hair through three trips" {
  expect count_over_face(fringed) == 0 and count_over_face(with_tie(fringed, 25, -65)) == 0
  hair = Hair.grow(with_tie(fringed, 25, -65))
  band = hair.bundles[0].top
  expect band.center == Spot { x: 25, y: -65 } and hair.tied_count() == 331
  for i, path in hair.pose(Forces { charge: 3.0 }) {
    if hair.strands[i].bundle is none { continue }
    expect distance(path[band.step], point(25.0, -65.0)) <= F64(band.radius)
    expect tip_of(hair.strands[i]).x > 50.0
  }
}

test "a braid on Bob's forehead, and a tie on Long's, leave the face clear" {
  style = each(with_tie(bob, 25, -70, kind: :braid), with_tie(long, 0, -55))
  expect count_over_face(style) == 0
}

test "a tail that's clear, a tie near an eye, and hair drawn over the face are left as they lie" {
  expect fingerprint(with_tie(long, 0, -100)) == 2361202773
  expect fingerprint(with_tie(long, 50, 0)) == 3650607594
  over_face = Style { locks: [Lock.through([(20, -70), (20, 200)])] }
  expect fingerprint(with_tie(over_face, 20, -70)) == 1489662128
}

// A style with no ties: ready-made, scribbled, or with a lock that skirts an eye and the chin.
fn untied(seed: u16) -> Style {
  choices = Idea.all.map(idea => Style { locks: idea.style(:tan).locks }) + [fringed]
  match seed % 3 {
    0 => choices[Int(seed / 3) % choices.size]
    1 => Style { locks: scribbles(seed).locks }
    else => Style { locks: [left_lock, skirting(seed)] }
  }
}

fn skirting(seed: u16) -> Lock {
  var rng = random.new(seed)
  Lock.through([
    (rng.between(30, 80), -55),
    (rng.between(75, 110), 0),
    (rng.between(45, 100), rng.between(60, 170)),
    (rng.between(-120, 80), rng.between(150, 220)),
    (rng.between(-140, 140), rng.between(60, 300)),
  ])
}

// A tap somewhere all round the face, from 60 to 120 away from the nearest feature.
fn tap_round_face(edit rng: random.Rng) -> Tie {
  loop {
    at = Spot.near(features[rng.below(5)] + polar(rng.float() * 6.3, 60.0 + rng.float() * 60.0))
    if features.all(feature => distance(feature, at.to_point()) >= 60.0) {
      return Tie { at, kind: if rng.chance(0.5) { :braid } else { :ponytail } }
    }
  }
}

test "a clear face stays clear, whatever ties are tapped 60 or more from its features" (seed: u16) {
  set_time_limit(120s)
  var style = untied(seed), rng = random.new(seed)
  if not has_clear_face(Hair.grow(style)) { return }
  for _ in 0..rng.between(1, 8) { style.ties.push(tap_round_face(edit rng)) }
  expect count_over_face(style) == 0
}

fn sharpest_turn(path: [Point]) -> F64 {
  var sharpest = 0.0
  for i in 2..path.size {
    turn = turn_between(bearing(path[i - 1] - path[i - 2]), bearing(path[i] - path[i - 1]))
    sharpest = max(sharpest, turn.abs().to_degrees())
  }

  sharpest
}

fn mean_tail_length(style: Style) -> F64 {
  held = Hair.grow(style).strands.filter(strand => strand.bundle == 0)
  held.sum(strand => path_length(strand.path[top_band_step..])) / F64(held.size)
}

// The lengths are those of the same tails when they lay over the face.
test "a brushed tail's strands are about as long as they were" {
  (style, before) = each(
    (with_tie(fringed, 25, -65), 116.7),
    (with_tie(bob, 25, -70, kind: :braid), 90.6),
    (with_tie(long, 0, -55), 333.9),
  )
  expect mean_tail_length(style).is_near(before, before / 10.0)
}

test "a brushed tail hangs on its tie's side, in one smooth piece that stays out from the chin" {
  set_time_limit(120s)
  (base, y) = (each(long, fringed, bob), each(-50, -65, -80))
  for x in [-50, -25, 0, 25, 50] {
    hair = Hair.grow(with_tie(base, x, y))
    bundle = hair.bundles[0]
    if bundle.lie != :brushed { continue }
    side = bundle.spine[20].x.sign()
    expect F64(x) * side >= 0.0 and sharpest_turn(bundle.spine) < 15.0
    for strand in hair.strands.filter(it => it.bundle == 0) {
      tail = strand.path[top_band_step..]
      expect sharpest_turn(tail) < 45.0 and tail.all(at => at.y < 12.0 or at.x * side > 50.0)
      expect tail.all(at => distance_to(bundle.spine, at) < 3.5 * F64(bundle.top.radius))
    }
  }
}

test "a tail is brushed even if other hair was drawn over the face" {
  over_eye = Lock.through([(-75, -45), (-30, 20)])
  hair = Hair.grow(with_tie(Style { ..fringed, locks: fringed.locks + [over_eye] }, 45, -60))
  expect not has_clear_face(hair) and hair.bundles[0].lie == :brushed
  expect not hair.strands.any(strand => strand.bundle == 0 and is_over_face(strand.path))
}

test "hair that a tie would pull across the face on its way there goes smoothly round it" {
  (seed, x, y) = each((134, -78, 110), (962, -64, 128), (2669, -61, 89))
  style = untied(u16(seed))
  (loose, hair) = (Hair.grow(style), Hair.grow(with_tie(style, x, y)))
  expect has_clear_face(loose) and has_clear_face(hair) and hair.bundles[0].lie == :clear
  expect hair.strands.all(
    strand => strand.bundle is none or sharpest_turn(strand.path[..=top_band_step]) < 90.0
  )
}

// Strands from both edges and the middle of a tail and of each plait, trimmed most and least.
fn extremes() -> List<Strand> {
  List.filled_by(18, i => {
    (stray, weight) = ([0.0, 0.5, 1.0][i % 3], [0.0, 0.5, 1.0][i / 3 % 3])
    quirks = Quirks { ..roots[0].quirks, stray, weight, length: [0.0, 1.0][i / 9] }
    Strand { ..hanging(0.0, 1), quirks }
  })
}

// The nearest place that's 60 from all of the face, in this direction from the nose.
fn nearest_tie(degrees: Int) -> Spot {
  outward = List.filled_by(
    140,
    far => Spot.near(point(0.0, 36.0) + polar(F64(degrees).to_radians(), F64(far))),
  )
  outward.first_where(spot => features.all(it => distance(it, spot.to_point()) >= 60.0))
    else panic("no place for a tie")
}

fn aimed_at_nose(at: Spot, length: F64) -> List<Point> {
  aim = direction_of(point(0.0, 36.0) - at.to_point()) else panic("a tie on the nose")
  List.filled_by(21, i => at.to_point() + aim * (length * F64(i) / 20.0))
}

// These are the hardest tails to brush: the thickest, from the nearest ties, aimed at the nose.
test "a tail of any length can be brushed off the face, from all round it" {
  set_time_limit(120s)
  (kind, strands) = (each(TieKind.ponytail, TieKind.braid), extremes())
  for degrees in 0..360 by 3 {
    at = nearest_tie(degrees)
    for length in [1.0, 14.0, 30.0, 60.0, 100.0, 150.0, 220.0, 400.0, 620.0] {
      bundle = keep_off_face(aimed_at_nose(at, length), Tie { at, kind }, 18, strands)
      expect not strands.any(strand => is_over_face(tail_of(bundle, strand)))
    }
  }
}

test "a braid can be kept off the face wherever its plait is cut, from all round it" {
  set_time_limit(120s)
  for degrees in 0..360 by 6 {
    at = nearest_tie(degrees)
    for (length, left) in [
      (100.0, 60.0), (220.0, 60.0), (220.0, 120.0), (620.0, 60.0), (620.0, 300.0),
    ] {
      // Only one strand is cut, so the others make the longest tuft that there can be.
      var strands = extremes()
      strands[0].path = [at.to_point(), at.to_point()]
      strands[0].cut = Cut { root: 0, whole: [], length: length_left(left) }
      tie = Tie { at, kind: :braid, found: [Found.uncut] }
      bundle = keep_off_face(aimed_at_nose(at, length), tie, 18, strands)
      expect F64(bundle.plaited()) * 7.0 < left
      expect not strands.any(strand => is_over_face(tail_of(bundle, strand)))
    }
  }
}

test "any tail that's brushed starts at its tie, and keeps its length to within a tenth" (
  seed: u16,
  kind: TieKind,
) {
  drawn = resample(Guide(scribbles(seed).locks[0]).path, 20)
  tie = Tie { at: Spot { x: Int(seed % 81) - 40, y: -50 }, kind }
  tail = drawn.map(at => at - drawn[0] + tie.at.to_point())
  radius: Radius = 14
  bundle = keep_off_face(tail, tie, radius, extremes())
  if bundle.lie != :brushed { return }
  before = path_length(Bundle.along(tail, tie, radius, :clear).spine)
  expect bundle.spine[0] == tail[0] and path_length(bundle.spine).is_near(before, before / 10.0)
}

test "a tie above a fringe leaves the face clear on the stage and in the portrait" with test_tabs {
  set_time_limit(120s)
  tab = open_page()
  tab.set_reduced_motion(true)
  tab.click("Long")
  draw(tab, [(0, -78), (0, -22)])
  tab.click("Tie")
  draw(tab, [(25, -65)])
  expect tally(tab) == ["3 locks", "600 strands", "331 tied", "parted"]

  // These are bare skin: between the eyes, beside the nose, and under the right eye.
  bare = [(0, 12), (18, 36), (32, 38)]
  expect color_at(tab, 25, -65) == yellow_band
  expect bare.all(((x, y)) => color_at(tab, x, y) == tan_skin)
  for _ in 0..3 { ride(tab) }
  touch_the_railing(tab)
  shown = Portrait { style: with_tie(fringed, 25, -65), trips: 3 }
  places = bare.map(((x, y)) => point(F64(x), F64(y)))
  expect in_before_print(tab, shown, places).all(color => color == tan_skin)
}
