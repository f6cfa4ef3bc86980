// The shape of a ponytail or a braid: its bands, and the line down its middle.
import ./geometry { Point, direction_of, is_unit, path_length, point, resample }
import ./style { Spot, Tie }

// How many segments a tied strand has before its tie, after it, and in one turn of a braid.
pub const lead_steps = 14
pub const tail_steps = 20
pub const turn_steps = 12

const turn_length = 84.0
const tuft_length = 44.0

// The widest band is a fifth as wide as the head.
pub type Radius = u8 where 5 <= it <= 20

// A ring of elastic. Each strand in it has its point number `step` inside the ring.
pub data Band { center: Spot, radius: Radius, step: Size, direction: Point }

pub fn Band.holds(self, at: Point) -> Bool {
  (x, y) = (at.x - F64(@center.x), at.y - F64(@center.y))
  x * x + y * y <= F64(@radius) * F64(@radius)
}

// A tail is clear of the face by itself, or is brushed off it, unless its tie or some of its hair
// was put there on purpose.
pub type Lie = clear | brushed | on_purpose

// `spine` is the middle of the hair from the top band onward. A braid is plaited from `top` to
// `end`, and a ponytail has just one band, which is both.
pub type Bundle {
  pub readonly tie: Tie,
  pub readonly top: Band,
  pub readonly end: Band,
  pub readonly spine: List<Point>,
  pub readonly lie: Lie,
  pub readonly is_cut_back: Bool = false,

  // The roots of strands that were too short when it was tied. They stay loose if its band moves
  // up.
  pub readonly left_out: List<Int> = [],
}
  claim @top.center == @tie.at
  claim @top.step == lead_steps and (@top.step < @end.step or identical(@top, @end))
  // The spine goes through the middle of both bands, and on past the last.
  claim @plaited() < @spine.size - 1
    and @spine.size <= 101
    and identical(@spine[0], @top.center.to_point())
    and identical(@spine[@plaited()], @end.center.to_point())

// How many of the spine's segments are between the bands.
pub fn Bundle.plaited(self) -> Int { @end.step - @top.step }

pub fn Bundle.holds(self, path: [Point]) -> Bool {
  @end.step < path.size and @top.holds(path[@top.step]) and @end.holds(path[@end.step])
}

// A braid is plaited all the way down to its tuft. plait_length.stet shortens it from there.
pub fn Bundle.along(tail: [Point], tie: Tie, radius: Radius, lie: Lie) -> Bundle {
  require tail.size == tail_steps + 1

  claim result.tie == tie and result.lie == lie

  (spine, plaited) = match tie.kind {
    :ponytail => (tail, 0)
    :braid => divide_braid(tail)
  }

  Bundle.banded(spine, plaited, tie, radius, lie)
}

// `plaited` is how many of the spine's segments are between the bands.
fn Bundle.banded(
  take spine: List<Point>,
  plaited: Int,
  tie: Tie,
  radius: Radius,
  lie: Lie,
) -> Bundle {
  require 0 <= plaited < spine.size - 1, spine.size <= 101

  claim result.tie == tie and result.lie == lie

  // A band is at a whole number, so the spine moves a little to go through the middle of it.
  end_center = Spot.near(spine[plaited])
  spine[plaited] = end_center.to_point()
  spine[0] = tie.at.to_point()
  top = Band { center: tie.at, radius, step: lead_steps, direction: direction_at(spine, 0) }
  if plaited <= 0 { return Bundle { tie, top, end: top, spine, lie } }
  end = Band {
    center: end_center,
    radius: radius - radius / 4,
    step: lead_steps + plaited,
    direction: direction_at(spine, plaited),
  }

  Bundle { tie, top, end, spine, lie }
}

// The same braid, with its last band moved up to this point of its spine.
pub fn Bundle.with_last_band_at(self, plaited: Int) -> Bundle {
  require 0 <= plaited <= @plaited()

  claim result.tie == @tie and result.lie == @lie

  Bundle.banded(@spine, plaited, @tie, @top.radius, @lie)
}

// Marks a braid whose last band has been moved up by cuts since it was tied.
pub fn Bundle.marked_cut_back(take self, take left_out: List<Int>) -> Bundle {
  Bundle { ..self, is_cut_back: true, left_out }
}

// Cuts a tail into steps that suit plaiting, and says how many come before the tuft at its end.
fn divide_braid(tail: [Point]) -> (List<Point>, Int) {
  length = path_length(tail)
  count = (length / turn_length * F64(turn_steps)).to_int_clamped(6, 100)
  tuft = (tuft_length / length * F64(count)).to_int_clamped(1, count / 2)
  (resample(tail, count), count - tuft)
}

pub fn direction_at(path: [Point], i: Int) -> Point {
  claim is_unit(result)

  direction_of(path[min(i + 1, path.size - 1)] - path[max(i - 1, 0)]) else point(0.0, 1.0)
}
