import ./geometry { point, polar }
import ./ideas { Idea }
import ./samples { after_using, left_lock, left_tie, right_braid, right_lock, scribbles }
import ./style { Lock }

const both = Style { locks: [left_lock, right_lock], ties: [left_tie, right_braid] }

expect add_tie(Style {}, point(0.0, -100.0), :braid) fails Mistake.nothing_to_tie
expect add_tie(both, point(-118.0, 90.0), :ponytail) fails Mistake.nothing_to_tie

expect remove_at(both, point(0.0, 60.0)) fails Mistake.nothing_to_remove

test "a head takes eight ties, and no ninth" {
  bearings = List.filled_by(9, i => F64(i) * 0.33 - 1.32)
  locks = bearings.map(angle => Lock {
    spots: [Spot.near(polar(angle, 90.0)), Spot.near(polar(angle, 500.0))],
    dye: :brown,
  })

  var style = Style { locks }
  for angle in bearings[..8] { style = add_tie(style, polar(angle, 400.0), :ponytail) }
  last = polar(bearings[8], 400.0)
  expect add_tie(style, last, :braid) fails Mistake.too_many_ties
  expect add_tie(Style { ..style, ties: style.ties[1..] }, last, :braid).ties.size == 8
}

test "Remove takes a tie before the lock under it" {
  expect remove_at(both, point(-115.0, 35.0)) == Style { ..both, ties: [right_braid] }
  expect remove_at(both, point(118.0, 135.0)) == Style { ..both, ties: [left_tie] }
  expect remove_at(both, point(70.0, -80.0)) == Style { ..both, locks: [left_lock] }
}

test "a tie falls out when its hair has gone" {
  expect without_empty_ties(Style { ..both, locks: [right_lock] }).ties == [right_braid]
}

test "a tie can be added to a style that was saved with one that now has no hair" {
  emptied = Tie { at: Spot { x: 0, y: 150 }, kind: :ponytail }
  saved = Style { ..both, ties: [emptied] }
  expect add_tie(saved, left_tie.at.to_point(), :ponytail).ties == [left_tie]
}

test "every tie of a ready-made style has hair in it" {
  for idea in Idea.all {
    expect without_empty_ties(idea.style(:tan)) == idea.style(:tan)
  }
}

// A tap on a strand of the hair, with one of the tools. Those that draw a line stand for Tie here.
data Tap { tool: Tool, strand: u16, step: u8 }
type Taps = List<Tap> where it.size <= 4

test "a tap changes just one thing, and every tie that's left has hair in it" (
  seed: u16,
  taps: Taps,
) {
  set_time_limit(120s)
  var style = without_empty_ties(scribbles(seed))
  for tap in taps {
    strand = Hair.grow(style).strands.get(tap.strand % 600) else break
    at = strand.path[Int(tap.step) % strand.path.size]
    if tap.tool == :remove {
      remaining = remove_at(style, at) catch _ { continue }
      expect remaining.locks.size + remaining.ties.size == style.locks.size + style.ties.size - 1
      expect remaining.locks.all(it => style.locks.has(it))
        and remaining.ties.all(it => style.ties.has(it))
      style = without_empty_ties(remaining)
    } else {
      tie = Tie { at: Spot.near(at), kind: if tap.tool == :braid { :braid } else { :ponytail } }
      tied = add_tie(style, at, tie.kind) catch _ { continue }
      expect tied == Style { ..style, ties: style.ties + [tie] }
      style = tied
    }

    expect Hair.grow(style).bundles.map(bundle => bundle.tie) == style.ties
  }
}

test "ties with no hair in them make no difference to any tap" (seed: u16, tap: Tap, extra: u8) {
  set_time_limit(120s)
  style = without_empty_ties(scribbles(seed))
  far_off = Tie { at: Spot { x: 0, y: 1900 }, kind: :ponytail }
  empties = List.filled(Int(extra) % (9 - style.ties.size), far_off)
  path = Hair.grow(style).strands[tap.strand % 600].path
  at = path[Int(tap.step) % path.size]
  tool = if tap.tool is :draw | :cut { Tool.tie } else { tap.tool }
  expect after_using(tool, Style { ..style, ties: empties + style.ties }, [at])
    == after_using(tool, style, [at])
}
