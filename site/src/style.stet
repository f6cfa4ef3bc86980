// A hairstyle as its maker gave it: a few locks and ties. The strands are worked out from this.
import json { Json }
import ./geometry { Point, point }

// These limits keep the hair quick enough to regrow while a lock is being drawn.
pub const max_locks = 24
pub const max_lock_spots = 120
pub const max_ties = 8

const max_coordinate = 2000

// Each color is given as its hue, saturation and lightness.
pub table Dye | label: Str | hue: Int | saturation: Int | lightness: Int {
  brown       | "Brown"    | 20       | 55              | 24
  black       | "Black"    | 255      | 14              | 17
  ginger      | "Ginger"   | 20       | 88              | 50
  blond       | "Blond"    | 43       | 88              | 60
  pink        | "Pink"     | 332      | 86              | 64
  purple      | "Purple"   | 270      | 62              | 55
  blue        | "Blue"     | 214      | 84              | 50
  green       | "Green"    | 158      | 70              | 38
}

pub table Skin | label: Str | color: Literal | shadow: Literal {
  fair         | "Fair"     | "#ffdfc8"      | "#f0bda0"
  golden       | "Golden"   | "#f3c390"      | "#dda26c"
  tan          | "Tan"      | "#dba070"      | "#c18252"
  bronze       | "Bronze"   | "#b0744a"      | "#945b37"
  deep         | "Deep"     | "#84533a"      | "#683d29"
}

pub type Coordinate = Int where -max_coordinate <= it <= max_coordinate

// A place near the head. Whole numbers are short to save, and are never infinite or NaN.
pub data Spot { x: Coordinate, y: Coordinate }

pub fn Spot.near(at: Point) -> Spot {
  Spot {
    x: at.x.round().to_int_clamped(-max_coordinate, max_coordinate),
    y: at.y.round().to_int_clamped(-max_coordinate, max_coordinate),
  }
}

pub fn Spot.to_point(self) -> Point { point(F64(@x), F64(@y)) }

pub fn Spot.mirrored(self) -> Spot { Spot { x: -@x, y: @y } }

// What a cut left of a strand or a dotted lock, in hundredths, which are whole like a Spot.
pub type Length = Int where it >= stubble_in_hundredths

// No cut leaves less than this.
const stubble_in_hundredths = 1200
pub const stubble = in_units(stubble_in_hundredths)

// It rounds up, so that the same cut again finds nothing more to take.
pub fn length_left(crossing: F64) -> Length {
  (max(crossing, stubble) * 100.0).ceil().to_int() else panic("a strand has no end")
}

pub fn in_units(length: Length) -> F64 { F64(length) / 100.0 }

// A stroke, from the scalp to the tip. It also has the haircut since it was drawn: `dotted` is
// what's left of its dotted line, and `haircut` has what's left of each cut strand, by its root's
// number. That includes the strands of other locks, which may come to follow this one.
pub data Lock { spots: List<Spot>, dye: Dye, dotted: Length? = none, haircut: List<Length?> = [] }
  where 2 <= spots.size <= max_lock_spots

pub fn Lock.length_at(self, root: Int) -> Length? { try @haircut.get(root) }

pub fn Lock.through(places: [(Coordinate, Coordinate)], dye: Dye = :brown) -> Lock {
  require 2 <= places.size <= max_lock_spots

  Lock { spots: places.map(((x, y)) => Spot { x, y }), dye }
}

pub fn Lock.mirrored(self) -> Lock { Lock { ..self, spots: @spots.map(spot => spot.mirrored()) } }

pub type TieKind = ponytail | braid

// A braid's bands would overlap if they were fewer segments apart than this.
pub const shortest_plait = 3
pub type Plaited = Int where it >= shortest_plait

// How a tie found a strand that has been cut since. One that it didn't catch was `elsewhere`.
pub type Found = uncut | cut(Length) | elsewhere

// `found` has a note for each root, and found.stet says what they're for. If the latest cut found a
// braid already cut back, `most_plaited` has how many segments its plait had left.
pub data Tie { at: Spot, kind: TieKind, found: List<Found?> = [], most_plaited: Plaited? = none }

pub fn Tie.found_at(self, root: Int) -> Found? { try @found.get(root) }

// The roots aren't symmetrical, so mirrored locks would grow different hair, with the wrong strands
// cut. A flipped style therefore keeps its locks and ties as they were, and its hair is mirrored as
// it's painted.
pub data Style {
  locks: List<Lock> = [],
  ties: List<Tie> = [],
  skin: Skin = :tan,
  is_flipped: Bool = false,
} where locks.size <= max_locks and ties.size <= max_ties

Dye is Json
Skin is Json
Spot is Json
Lock is Json
TieKind is Json
Found is Json
Tie is Json
Style is Json

pub table Mistake   | advice: Str {
  off_scalp         | "Hair grows from the top of the head. Start your line there."
  too_short         | "Hold and drag to draw a longer lock."
  too_many_locks    | "That's all the locks that fit. Remove one to draw another."
  too_many_ties     | "That's all the ties there are. Remove one to use it again."
  nothing_to_tie    | "There's no loose hair to gather there."
  nothing_to_cut    | "There's nothing to cut off there. Drag a line right across the hair."
  only_stubble      | "That hair is already as short as it can be."
  nothing_to_remove | "There's no tie or dotted lock there."
}

pub fn Style.flipped(self) -> Style {
  claim result.locks == @locks and result.ties == @ties and result.skin == @skin

  // Whatever was seen at (x, y) is now seen at (-x, y).
  claim every at: Point {
    identical(result.reflect(at), point(-@reflect(at).x, @reflect(at).y))
  }

  Style { ..self, is_flipped: not @is_flipped }
}

// Turns a place on the stage into the same place in this style and its hair, or back again.
pub fn Style.reflect(self, at: Point) -> Point {
  claim if not @is_flipped { identical(result, at) }

  if @is_flipped { point(-at.x, at.y) } else { at }
}

pub fn Style.reflect_spot(self, seen: Spot) -> Spot {
  claim is_seen_at(self, result, seen)

  Spot.near(@reflect(seen.to_point()))
}

pub spec fn is_seen_at(style: Style, kept: Spot, seen: Spot) -> Bool {
  seen.y == kept.y and seen.x == if style.is_flipped { -kept.x } else { kept.x }
}

// `drawn` is the lock as it's seen on the stage.
pub fn Style.with_lock(self, drawn: Lock) -> Style {
  // The new lock is seen where it was drawn, and the others stay where they were.
  claim if succeeds {
    result.is_flipped == @is_flipped
      and result.locks.size == @locks.size + 1
      and result.locks[..@locks.size] == @locks
      and result.locks[@locks.size].spots.size == drawn.spots.size
      and every i, spot in result.locks[@locks.size].spots {
        is_seen_at(result, spot, drawn.spots[i])
      }
  }

  if @locks.size == max_locks { fail Mistake.too_many_locks }
  spots = drawn.spots.map(spot => @reflect_spot(spot))
  Style { ..self, locks: @locks + [Lock { ..drawn, spots }] }
}

pub fn Style.dyed(self, dye: Dye) -> Style {
  claim result.is_flipped == @is_flipped

  Style { ..self, locks: @locks.map(lock => Lock { ..lock, dye }) }
}
