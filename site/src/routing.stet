// The way that each strand takes through a bundle: from its root to the top band, down any plait,
// and out into the tail.
import math { tau }
import ./bundle { Bundle, direction_at, lead_steps, turn_steps }
import ./catching { shortest_tail }
import ./face { closest_pass, covering, covers_face }
import ./geometry {
  Point, direction_of, distance, ease, mix, nearest, path_length, point, resample, shorten,
}
import ./strand { Strand }
import ./style { Length, in_units }

// One turn of a braid's wave. It's a table because a proof can't follow `sin`.
type Wave = F64 where -1.0 <= it <= 1.0

const plait_wave: List<Wave> =
  List.filled_by(turn_steps, i => (tau * F64(i) / F64(turn_steps)).sin())

// Passes a strand through the bands of a bundle, which is the hair's bundle `number`. Returns
// none if it's been cut too short to be held.
pub fn thread(bundle: Bundle, strand: Strand, number: Size) -> Strand? {
  claim if strand.cut is none { result is not none }
  claim if result is some(tied) {
    identical(tied.path[0], strand.path[0])
      and tied.guides == strand.guides
      and tied.dye == strand.dye
      and tied.owners == strand.owners
      and tied.is_lent == strand.is_lent
      and tied.bundle == number
      and tied.pinned == bundle.end.step
      and bundle.holds(tied.path)
  }

  claim if result is some(tied) {
    tied.main_guide == strand.main_guide and identical(tied.cut, strand.cut)
  }

  claim if result is some(tied) and strand.cut is some(cut) {
    path_length(tied.path) <= in_units(cut.length)
      and path_length(tied.path[bundle.end.step..]) >= 14.0
  }

  // It gets there by its own curve, and no point is moved into a band afterward.
  claim if result is some(tied) {
    if strand.cut is none {
      identical(tied.path[1..], route(bundle, strand)[1..])
    } else {
      every i in 1..tied.path.size - 1 { identical(tied.path[i], route(bundle, strand)[i]) }
    }
  }

  var path: List<Point> = [strand.path[0]]
  path.extend(route(bundle, strand)[1..])
  if strand.cut is some(cut) {
    if bundle.left_out.has(cut.root) { return none }
    path = try cut_short(bundle, path, cut.length)
  }

  Strand { ..strand, path, pinned: bundle.end.step, bundle: number }
}

pub fn can_hold(bundle: Bundle, strand: Strand, length: Length) -> Bool {
  cut_short(bundle, route(bundle, strand), length) is not none
}

// A tied strand's path, ended at `length`, or none if it wouldn't reach 14 past the last band.
fn cut_short(bundle: Bundle, path: [Point], length: Length) -> List<Point>? {
  kept = shorten(path, in_units(length))
  if kept.size <= bundle.end.step + 1 { return none }
  if path_length(kept[bundle.end.step..]) >= shortest_tail { kept } else { none }
}

// A strand bends off its own course to meet the top band, and then runs beside the spine.
pub fn route(bundle: Bundle, strand: Strand) -> List<Point> {
  claim bundle.holds(result) and identical(result[lead_steps..], tail_of(bundle, strand))

  tail = tail_of(bundle, strand)
  own = resample(strand.path[..=nearest(strand.path, bundle.spine[0])], lead_steps)
  pull = tail[0] - own[lead_steps]
  var lead = List.filled_by(lead_steps + 1, i => own[i] + pull * (F64(i) / F64(lead_steps)).powi(2))
  if bundle.lie != :on_purpose and covers_face(lead) { lead = steer(own, lead) }
  lead[..lead_steps] + tail
}

// Pulls a strand from its `own` course to a `pulled` one a little at a time, and bows it round any
// feature that it meets, so that it stays on the side of it where it was.
fn steer(own: [Point], pulled: [Point]) -> List<Point> {
  require own.size == pulled.size

  var path = List.filled_by(own.size, i => own[i])
  for _ in 0..12 {
    for i in 0..path.size { path[i] += (pulled[i] - own[i]) / 12.0 }
    for _ in 0..40 {
      pass = closest_pass(path) else break
      if pass.gap > covering + 1.0 { break }
      away = direction_of(pass.offset) else point(1.0, 0.0)
      for i in 1..path.size - 1 {
        nearness = (-((F64(i) - pass.along) / 3.0).powi(2)).exp()
        path[i] += away * nearness * min(F64(min(i, path.size - 1 - i)) / 2.0, 1.0)
      }
    }
  }

  path
}

// A strand's tail if the strand is cut to `length`, which is nothing if that's too short to hold.
pub fn tail_at(bundle: Bundle, strand: Strand, length: Length?) -> List<Point> {
  left = length else return tail_of(bundle, strand)
  if cut_short(bundle, route(bundle, strand), left) is some(kept) { kept[lead_steps..] } else { [] }
}

// A strand from the top band to its tip, as if it were uncut.
pub fn tail_of(bundle: Bundle, strand: Strand) -> List<Point> {
  List.filled_by(bundle.spine.size, i => beside_spine(bundle, strand, i))
}

fn beside_spine(bundle: Bundle, strand: Strand, i: Int) -> Point {
  claim if i == 0 { bundle.top.holds(result) }
  claim if i == bundle.plaited() { bundle.end.holds(result) }

  plaited = bundle.plaited()
  lane = (strand.quirks.stray * 2.0 - 1.0) * 0.8
  if i < plaited { return in_plait(bundle, plait_of(strand), lane, i) }

  // Past the last band, the hair swells and then tapers to a ragged tip.
  along = F64(i - plaited) / F64(bundle.spine.size - 1 - plaited)
  body = if plaited > 0 { 3.0 } else { 6.5 }
  opening = if bundle.lie == :brushed {
    sleek_opening(bundle, along, body)
  } else {
    min(along * 4.0, 1.0)
  }

  swell = 1.0 + body * along.sqrt() * (1.0 - along * 0.9) * opening
  trim = (bundle.spine[i] - bundle.spine[plaited]) * strand.quirks.length * along * 0.2
  prove if i == plaited { along == 0.0 }
  prove if i == plaited { swell == 1.0 }
  prove if i == plaited { trim.x == 0.0 and trim.y == 0.0 }
  offset = lane * swell * F64(bundle.end.radius)
  prove if i == plaited { offset.abs() <= 0.9 * F64(bundle.end.radius) }
  off_spine(bundle, i, offset) - trim
}

// On a bend, a sudden swell would make a corner. So a brushed tail opens gently, and less if it's
// short.
fn sleek_opening(bundle: Bundle, along: F64, body: F64) -> F64 {
  free = distance(bundle.spine[bundle.plaited()], bundle.spine[bundle.spine.size - 1])
  room = free / (body * F64(bundle.end.radius) * 1.2)
  ease(along, -0.1, 0.45) * if 0.0 <= room < 1.0 { room } else { 1.0 }
}

// The point that's this far to one side of the spine's point number `i`.
fn off_spine(bundle: Bundle, i: Int, offset: F64) -> Point {
  claim if i == 0 and offset.abs() <= 0.9 * F64(bundle.top.radius) { bundle.top.holds(result) }
  claim if i == bundle.plaited() and offset.abs() <= 0.9 * F64(bundle.end.radius) {
    bundle.end.holds(result)
  }

  bundle.spine[i] + direction_at(bundle.spine, i).perpendicular() * offset
}

// Which of a braid's three plaits a strand joins.
pub fn plait_of(strand: Strand) -> Int { (strand.quirks.weight * 3.0).floor().to_int_clamped(0, 2) }

// The three plaits are the same wave, a third of a turn apart. `lane` is a place across one of
// them.
pub fn in_plait(bundle: Bundle, plait: Int, lane: F64, i: Int) -> Point {
  claim if i == 0 and lane.abs() <= 0.8 { bundle.top.holds(result) }

  wave = plait_wave[phase_of(plait, i) % turn_steps]
  fullness = ease(F64(min(i, bundle.plaited() - i)), 0.0, 3.0)
  offset = mix(lane, wave * 1.1 + lane * 0.75, fullness) * F64(bundle.top.radius)
  prove if i == 0 { fullness == 0.0 }
  prove if i == 0 and lane.abs() <= 0.8 { offset.abs() <= 0.9 * F64(bundle.top.radius) }
  off_spine(bundle, i, offset)
}

// How far through its wave a plait is at the spine's point number `i`.
pub fn phase_of(plait: Int, i: Int) -> Int { i + plait * turn_steps / 3 }
