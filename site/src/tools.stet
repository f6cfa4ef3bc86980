// What each tool does to a style. They're given places on the stage.
import ./geometry { Point, distance_to }
import ./guide { dotted_line }
import ./hair { Hair }
import ./style { Mistake, Spot, Style, Tie, TieKind, is_seen_at, max_ties }

const tie_reach = 34.0
const lock_reach = 45.0

pub table Tool | label: Str | hint: Str {
  draw         | "Draw"     | "Drag from the top of the head to draw a lock."
  cut          | "Cut"      | "Drag a line across the hair to cut it there."
  tie          | "Tie"      | "Tap loose hair to put a tie round it."
  braid        | "Braid"    | "Tap long hair where the braid should start."
  remove       | "Remove"   | "Tap a tie or a dotted lock to take it out."
}

pub fn add_tie(style: Style, at: Point, kind: TieKind) -> Style {
  claim if succeeds { result.locks == style.locks and result.skin == style.skin }
  claim if succeeds { result.is_flipped == style.is_flipped }

  // A new tie is seen where the tap was.
  claim if succeeds {
    every it in result.ties {
      style.ties.has(it) or is_seen_at(result, it.at, Spot.near(at))
    }
  }

  // A style that an earlier version saved may have ties that catch nothing now.
  ties = without_empty_ties(style).ties
  if ties.size == max_ties { fail Mistake.too_many_ties }
  tie = Tie { at: style.reflect_spot(Spot.near(at)), kind }
  tied = without_empty_ties(Style { ..style, ties: ties + [tie] })
  if tied.ties.size <= ties.size { fail Mistake.nothing_to_tie }
  tied
}

// A tie falls out if the locks have changed so that it has too little hair.
pub fn without_empty_ties(style: Style) -> Style {
  claim result.locks == style.locks and result.skin == style.skin
  claim result.is_flipped == style.is_flipped
  claim every tie in result.ties { style.ties.has(tie) }

  if style.ties.is_empty() { return style }
  ties = Hair.grow(style).bundles.map(bundle => bundle.tie)
  Style { ..style, ties }
}

// Takes out the nearest tie, by either of its bands, or else the nearest lock.
pub fn remove_at(style: Style, tapped: Point) -> Style {
  claim if succeeds {
    result.is_flipped == (style.is_flipped and not result.locks.is_empty())
  }

  at = style.reflect(tapped)
  var remaining = without_empty_ties(style)
  to_ties = Hair.grow(remaining).bundles.map(bundle => {
    distance_to([bundle.top.center.to_point(), bundle.end.center.to_point()], at)
  })

  if closest(to_ties, tie_reach) is some(i) {
    _ = remaining.ties.remove(i)
    return remaining
  }

  to_locks = style.locks.map(lock => distance_to(dotted_line(lock), at))
  _ = remaining.locks.remove(closest(to_locks, lock_reach) else fail Mistake.nothing_to_remove)

  // A bald head has nothing to be flipped, so what's drawn on it grows as it would on any other.
  if remaining.locks.is_empty() { remaining.is_flipped = false }
  remaining
}

fn closest(distances: [F64], reach: F64) -> Size? {
  least = try distances.min()
  if least <= reach { distances.find(least) } else { none }
}
