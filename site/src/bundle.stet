// Ties and braids, which gather loose strands and pass them through bands.
import ./brushing { brush, brushing_angles, steer }
import ./catching { catches, fewest_strands, shortest_tail }
import ./face { covers_face, is_away_from_face, leaves_room }
import ./geometry {
  Point, direction_of, distance, distance_to, ease, is_unit, mix, nearest, path_length, point,
  resample, shorten,
}
import ./parting { Patches }
import ./routing { can_hold, route, tail_at, tail_of }
import ./strand { Strand }
import ./style { Found, Length, Plaited, Spot, Tie, TieKind, in_units, shortest_plait }

// How many segments a tied strand has before its tie, after it, and in one turn of a braid.
pub const lead_steps = 14
const tail_steps = 20
pub const turn_steps = 12

const turn_length = 84.0
const tuft_length = 44.0

// A braid of cut hair leaves this much of most strands past its last band.
const cut_tuft_length = 28.0

// The widest band is a fifth as wide as the head.
pub type Radius = u8 where 5 <= it <= 20

// A ring of elastic. Each strand in it has its point number `step` inside the ring.
pub data Band { center: Spot, radius: Radius, step: Size, direction: Point }

pub fn Band.holds(self, at: Point) -> Bool {
  (x, y) = (at.x - F64(@center.x), at.y - F64(@center.y))
  x * x + y * y <= F64(@radius) * F64(@radius)
}

// A tail is clear of the face by itself, or is brushed off it, unless its tie or some of its hair
// was put there on purpose.
pub type Lie = clear | brushed | on_purpose

// `spine` is the middle of the hair from the top band onward. A braid is plaited from `top` to
// `end`, and a ponytail has just one band, which is both.
pub type Bundle {
  pub readonly tie: Tie,
  pub readonly top: Band,
  pub readonly end: Band,
  pub readonly spine: List<Point>,
  pub readonly lie: Lie,
  is_cut_back: Bool = false,

  // The roots of strands that were too short when it was tied. They stay loose if its band moves
  // up.
  pub readonly left_out: List<Int> = [],
}
  claim @top.center == @tie.at
  claim @top.step == lead_steps and (@top.step < @end.step or identical(@top, @end))
  // The spine goes through the middle of both bands, and on past the last.
  claim @plaited() < @spine.size - 1
    and @spine.size <= 101
    and identical(@spine[0], @top.center.to_point())
    and identical(@spine[@plaited()], @end.center.to_point())

// How many of the spine's segments are between the bands.
pub fn Bundle.plaited(self) -> Int { @end.step - @top.step }

pub fn Bundle.holds(self, path: [Point]) -> Bool {
  @end.step < path.size and @top.holds(path[@top.step]) and @end.holds(path[@end.step])
}

// How many segments are still plaited, if cuts have moved the last band up.
pub fn Bundle.cut_back_to(self) -> Plaited? {
  if @is_cut_back { @plaited() } else { none }
}

// Returns none if there's too little loose hair for the tie to catch.
pub fn Bundle.plan(tie: Tie, strands: [Strand], patches: Patches) -> Bundle? {
  claim (result is none) == (strands.count(strand => catches(tie, strand)) < 20)
  claim if result is some(bundle) { bundle.tie == tie }

  // The tail is never an average of hair from both sides of a parting.
  claim before average_tail(followed, _) { go_one_way(followed, patches) }

  // No tail covers the face, unless its tie is near the face or its hair covered it already.
  claim if result is some(bundle) {
    (bundle.lie == :on_purpose)
      == (not is_away_from_face(tie.at.to_point())
        or any strand in strands { catches(tie, strand) and covers_face(strand.path) })
  }

  claim if result is some(bundle) and bundle.lie != :on_purpose {
    every strand in strands {
      not (catches(tie, strand) and covers_face(tail_at(bundle, strand, strand.cut?.length)))
    }
  }

  caught = strands.filter(strand => catches(tie, strand))
  if caught.size < fewest_strands { return none }
  radius = u8((6.0 + F64(caught.size).sqrt() * 0.5).to_int_clamped(6, 20))
  tail = average_tail(choose_leaders(caught, patches), tie.at.to_point())
  if not is_away_from_face(tie.at.to_point()) or caught.any(strand => covers_face(strand.path)) {
    return Bundle.along(tail, tie, radius, :on_purpose).fit_to(caught).after_cuts(caught)
  }

  Bundle.off_face(tail, tie, radius, caught)
}

fn Bundle.off_face(tail: [Point], tie: Tie, radius: Radius, caught: [Strand]) -> Bundle {
  require tail.size == tail_steps + 1

  claim result.tie == tie and result.lie != :on_purpose
  claim every strand in caught { not covers_face(tail_at(result, strand, strand.cut?.length)) }

  // A tail that's clear already stays as it is.
  claim if Bundle.along(tail, tie, radius, :clear).fit_to(caught) returns tied
      and tied.after_cuts(caught) returns plain
      and every strand in caught {
        not covers_face(tail_at(tied, strand, strand.cut?.when_tied))
          and not covers_face(tail_at(plain, strand, strand.cut?.length))
      } {
    identical(result, plain)
  }

  unbrushed = Bundle.along(tail, tie, radius, :clear)
  if unbrushed.fit_if(caught, path => not covers_face(path)) is some(fitted) { return fitted }
  angles = brushing_angles(tail, F64(radius) * widest(tie.kind))

  // Strands are shorter in a sleek tail than in a wide or a curly one, so it hangs a little lower.
  length = path_length(unbrushed.spine)
  trial = Bundle.along(brush(tail, angles[0], length), tie, radius, :brushed)
  stretch = (unbrushed.hair_length(caught) / trial.hair_length(caught)).clamp(1.0, 1.08)
  for angle in angles {
    brushed = Bundle.along(brush(tail, angle, length * stretch), tie, radius, :brushed)
    if brushed.fit_if(caught, path => leaves_room(path)) is some(fitted) { return fitted }
  }

  panic("a tail that sets off away from the face has room")
}

// This bundle, fitted to its hair, if every tail was clear when it was tied and still is. A cut
// across a plait makes a new tuft, which could come nearer to the face.
fn Bundle.fit_if(self, caught: [Strand], is_clear: fn([Point]) -> Bool) -> Bundle? {
  claim if result is some(bundle) {
    bundle.tie == @tie
      and bundle.lie == @lie
      and every it in caught { is_clear(tail_at(bundle, it, it.cut?.length)) }
  }

  tied = @fit_to(caught)
  if not caught.all(it => is_clear(tail_at(tied, it, it.cut?.when_tied))) { return none }
  if is_as_tied(caught) { return tied }
  cut = tied.after_cuts(caught)
  if caught.all(it => is_clear(tail_at(cut, it, it.cut?.length))) { cut } else { none }
}

// Whether none of this hair has been cut since it was tied.
fn is_as_tied(caught: [Strand]) -> Bool { caught.all(it => it.cut?.when_tied == it.cut?.length) }

fn Bundle.hair_length(self, strands: [Strand]) -> F64 {
  strands.sum(strand => path_length(tail_of(self, strand)))
}

// About how far a tail reaches to either side of its spine, in radii of its band.
table widest(kind: TieKind) -> F64 {
  :ponytail => 2.9
  :braid    => 1.7
}

fn Bundle.along(tail: [Point], tie: Tie, radius: Radius, lie: Lie) -> Bundle {
  require tail.size == tail_steps + 1

  claim result.tie == tie and result.lie == lie

  (spine, plaited) = match tie.kind {
    :ponytail => (tail, 0)
    :braid => divide_braid(tail)
  }

  Bundle.banded(spine, plaited, tie, radius, lie)
}

// `plaited` is how many of the spine's segments are between the bands.
fn Bundle.banded(
  take spine: List<Point>,
  plaited: Int,
  tie: Tie,
  radius: Radius,
  lie: Lie,
) -> Bundle {
  require 0 <= plaited < spine.size - 1, spine.size <= 101

  claim result.tie == tie and result.lie == lie

  // A band is at a whole number, so the spine moves a little to go through the middle of it.
  end_center = Spot.near(spine[plaited])
  spine[plaited] = end_center.to_point()
  spine[0] = tie.at.to_point()
  top = Band { center: tie.at, radius, step: lead_steps, direction: direction_at(spine, 0) }
  if plaited <= 0 { return Bundle { tie, top, end: top, spine, lie } }
  end = Band {
    center: end_center,
    radius: radius - radius / 4,
    step: lead_steps + plaited,
    direction: direction_at(spine, plaited),
  }

  Bundle { tie, top, end, spine, lie }
}

// The same braid, with its last band moved up.
fn Bundle.with_plait(self, plaited: Int) -> Bundle {
  require 0 <= plaited <= @plaited()

  claim result.tie == @tie and result.lie == @lie

  Bundle.banded(@spine, plaited, @tie, @top.radius, @lie)
}

// Plaiting uses up length, which cut hair can't be given. So a braid stops where three quarters of
// the strands that it could hold at all still have a tuft.
fn Bundle.fit_to(self, caught: [Strand]) -> Bundle {
  claim result.tie == @tie and result.lie == @lie

  if @plaited() <= shortest_plait { return self }
  plaits = caught.filter_map(strand => @longest_plait(strand)).sorted()
  enough = plaits.get(plaits.size / 4) else return self
  if enough < @plaited() { @with_plait(max(enough, shortest_plait)) } else { self }
}

// How many segments of a strand can be plaited, or none if it's too short for any braid.
fn Bundle.longest_plait(self, strand: Strand) -> Int? {
  length = in_units(strand.cut?.when_tied else return @plaited())
  path = route(self, strand)
  if path_length(path[..=lead_steps + shortest_plait]) + shortest_tail > length { return none }
  Int(shorten(path, max(length - cut_tuft_length, 0.0)).size) - 2 - lead_steps
}

// If its plait has been cut since it was tied, a braid's last band moves up just far enough to keep
// each strand that the shortest braid could. So trimming the new tuft doesn't move it again. Nor
// does it go back down when the strands that it moved up for are cut out of the braid.
fn Bundle.after_cuts(self, caught: [Strand]) -> Bundle {
  claim result.tie == @tie and result.lie == @lie
  claim if is_as_tied(caught) { identical(result, self) }
  claim result.plaited() <= @plaited()
  claim if not is_as_tied(caught) and @tie.most_plaited is some(most) { result.plaited() <= most }

  if @plaited() <= shortest_plait or is_as_tied(caught) { return self }
  shortest = @with_plait(shortest_plait)
  var braid = copy self, left_out = List<Int>()
  if @tie.most_plaited is some(most) and most < @plaited() { braid = @with_plait(most) }
  for strand in caught {
    invariant braid.tie == @tie and braid.lie == @lie

    cut = strand.cut else continue
    if cut.when_tied is some(length) and not can_hold(self, strand, length) {
      left_out.push(cut.root)
    } else if can_hold(shortest, strand, cut.length) {
      while not can_hold(braid, strand, cut.length) { braid = @with_plait(braid.plaited() - 1) }
    }
  }

  if braid.end.step == @end.step { self } else { Bundle { ..braid, is_cut_back: true, left_out } }
}

// The strands that a tail follows. Hair from both sides of a parting would average out to a stub,
// or hang over the face. So the patch with the most hair in the tie leads, with all that agrees.
fn choose_leaders(caught: [Strand], patches: Patches) -> List<Strand> {
  claim go_one_way(result, patches)

  var counts = Map<Int, Int>()
  for strand in caught { counts.get_or_insert(strand.guides[0], 0) += 1 }

  var leaders = List<Strand>(), followed = Set<Int>()
  for strand in caught.sorted_by(it => -counts[it.guides[0]]) {
    invariant every leader in leaders {
      every a in leader.guides { followed.has(a) }
    }

    invariant every a in followed {
      every b in followed { not patches.are_opposed(a, b) }
    }

    var widened = copy followed
    for number in strand.guides { widened.add(number) }
    if widened.any(a => widened.any(b => patches.are_opposed(a, b))) { continue }
    followed = widened
    leaders.push(strand)
  }

  leaders
}

spec fn go_one_way(strands: [Strand], patches: Patches) -> Bool {
  every one in strands {
    every other in strands {
      every a in one.guides {
        every b in other.guides { not patches.are_opposed(a, b) }
      }
    }
  }
}

// The way that the strands go on after passing a tie, starting from the tie.
fn average_tail(strands: [Strand], tie: Point) -> List<Point> {
  var tail = List.filled(tail_steps + 1, tie)
  for strand in strands {
    rest = resample(strand.path[nearest(strand.path, tie)..], tail_steps)
    for i, at in rest { tail[i] += (at - rest[0]) / F64(strands.size) }
  }

  tail
}

// Cuts a tail into steps that suit plaiting, and says how many come before the tuft at its end.
fn divide_braid(tail: [Point]) -> (List<Point>, Int) {
  length = path_length(tail)
  count = (length / turn_length * F64(turn_steps)).to_int_clamped(6, 100)
  tuft = (tuft_length / length * F64(count)).to_int_clamped(1, count / 2)
  (resample(tail, count), count - tuft)
}

pub fn direction_at(path: [Point], i: Int) -> Point {
  claim is_unit(result)

  direction_of(path[min(i + 1, path.size - 1)] - path[max(i - 1, 0)]) else point(0.0, 1.0)
}
