// Styles, locks, ties and measures that the tests share. playing.tests has the steps for a page.
import random
import ./geometry { Point, distance, path_length, point, polar }
import ./hair { Hair }
import ./haircut { cut_along }
import ./ideas { Idea }
import ./scalp { roots }
import ./strand { Strand }
import ./style { Coordinate, Dye, Lock, Mistake, Spot, Style, Tie, TieKind }
import ./tools { Tool, add_tie, remove_at }

pub const long = Idea.long.style(:tan)
pub const bob = Idea.bob.style(:tan)
pub const spikes = Idea.spikes.style(:tan)
pub const pigtails = Idea.pigtails.style(:tan)
pub const braids = Idea.braids.style(:tan)

pub const side_parting = Style {
  locks: [
    Lock.through([(-45, -82), (-95, -50), (-115, 40), (-115, 150)], dye: :ginger),
    Lock.through([(-35, -88), (40, -95), (105, -40), (120, 150)], dye: :blue),
  ],
}

// These two mirror each other, and part down the middle.
pub const left_lock = Lock.through([(-4, -95), (-70, -85), (-112, -20), (-120, 180)], dye: :pink)
pub const right_lock = Lock.through([(4, -95), (70, -85), (112, -20), (120, 180)], dye: :blue)

// This lies over the right side of Long.
pub const blue_streak = Lock.through([(30, -95), (90, -75), (125, -10), (135, 200)], dye: :blue)

pub const spike = Lock.through([(0, -90), (0, -200)], dye: :green)

pub const left_arch =
  Lock.through([(-8, -92), (-45, -150), (-120, -170), (-180, -80), (-190, 80)], dye: :pink)

pub const right_arch =
  Lock.through([(8, -92), (45, -150), (120, -170), (180, -80), (190, 80)], dye: :blue)

pub const left_tie = Tie { at: Spot { x: -118, y: 30 }, kind: :ponytail }
pub const right_braid = Tie { at: Spot { x: 118, y: 30 }, kind: :braid }

// The number of a tied strand's point that's in its top band.
pub const top_band_step = 14

// How far a strand has to go on past a tie's last band to be held.
pub const least_past_band = 14.0

// The radius of a band round half of the hair.
pub const half_head_band = 14.0

// Hair that comes this close to a feature is over the face.
const face_margin = 14.0

// Unlike the Tie tool, this keeps a tie that has no hair in it.
pub fn with_tie(style: Style, x: Coordinate, y: Coordinate, kind: TieKind = :ponytail) -> Style {
  Style { ..style, ties: style.ties + [Tie { at: Spot { x, y }, kind }] }
}

// A child's scribbles: a few crooked locks from anywhere on the scalp, with ties dotted along them.
pub fn scribbles(seed: u16) -> Style {
  var rng = random.new(seed), scribbled = Style {}
  for _ in 0..rng.between(1, 6) {
    var path: List<Point> = [roots[rng.below(600)].at]
    for i in 0..rng.between(1, 4) {
      path.push(path[i] + polar(rng.float() * 6.3, rng.float() * 150.0))
    }

    scribbled.locks.push(Lock {
      spots: path.map(at => Spot.near(at)),
      dye: Dye.all[scribbled.locks.size],
    })

    if rng.chance(0.5) {
      kind = if rng.chance(0.5) { TieKind.braid } else { TieKind.ponytail }
      scribbled.ties.push(Tie { at: Spot.near(path[1]), kind })
    }
  }

  scribbled
}

// A number that changes if any strand moves by a hundredth, or has another color or tie.
pub fn fingerprint(style: Style) -> u32 {
  var hash: u32 = 0
  for strand in Hair.grow(style).strands {
    places = strand.path.flat_map(at => [at.x, at.y]).map(it => (it * 100.0).round())
    numbers = places.map(it => it.to_int() else panic("a strand is nowhere"))
    for number in numbers + [Int(strand.dye), strand.bundle else -1] {
      hash = hash *% 16777619 +% u32.wrap(number)
    }
  }

  hash
}

pub fn tip_of(strand: Strand) -> Point { strand.path[strand.path.size - 1] }

// A loose strand that hangs straight down from (x, 0), with a point at each whole number.
pub fn hanging(x: F64, length: Size) -> Strand {
  path = List.filled_by(length + 1, y => point(x, F64(y)))
  Strand { path, guides: [0], dye: :brown, quirks: roots[0].quirks }
}

pub fn line_of(places: [(Int, Int)]) -> List<Point> {
  places.map(((x, y)) => point(F64(x), F64(y)))
}

pub fn cut(style: Style, places: [(Int, Int)]) -> Style {
  cut_along(style, Hair.grow(style), line_of(places))
}

// The style that a tool makes, or else why it refuses.
pub data Outcome { style: Style? = none, mistake: Mistake? = none }

// A tap is at the line's start.
pub fn after_using(tool: Tool, style: Style, line: [Point]) -> Outcome {
  changed = {
    match tool {
      :draw => style.with_lock(Lock { spots: line.map(at => Spot.near(at)), dye: :purple })
      :cut => cut_along(style, Hair.grow(style), line)
      :tie => add_tie(style, line[0], :ponytail)
      :braid => add_tie(style, line[0], :braid)
      :remove => remove_at(style, line[0])
    }
  } catch mistake {
    return Outcome { mistake }
  }

  Outcome { style: changed }
}

pub fn lengths_of(style: Style) -> List<F64> {
  Hair.grow(style).strands.map(strand => path_length(strand.path))
}

// Whether a path lies along the start of another, and ends on it.
pub fn is_start_of(part: [Point], whole: [Point]) -> Bool {
  last = part.size - 1
  0 < last < whole.size
    and part[..last] == whole[..last]
    and distance_to_stretch(whole[last - 1], whole[last], part[last]) < 1e-6
}

fn distance_to_stretch(from: Point, to: Point, target: Point) -> F64 {
  direction = (to - from).normalize() else return distance(from, target)
  along = (target - from).dot(direction).clamp(0.0, distance(from, to))
  distance(from + direction * along, target)
}

// The eyes, the nose, the mouth and the chin.
pub const features = [
  point(-35.0, 12.0), point(35.0, 12.0), point(0.0, 36.0), point(0.0, 65.0), point(0.0, 100.0),
]

pub fn is_over_face(path: [Point]) -> Bool {
  for i in 1..path.size {
    if features.any(it => distance_to_stretch(path[i - 1], path[i], it) <= face_margin) {
      return true
    }
  }

  false
}

pub fn count_over_face(style: Style) -> Size {
  Hair.grow(style).strands.count(strand => is_over_face(strand.path))
}

pub fn has_clear_face(hair: Hair) -> Bool { not hair.strands.any(it => is_over_face(it.path)) }
