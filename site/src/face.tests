// Loose hair stays off the face, however its locks are blended.
import test_tabs
import ./hair { Hair }
import ./ideas { Idea }
import ./playing {
  color_at, draw, in_before_print, is_blue, open_page, ride, saved_style, tally, touch_the_railing,
}
import ./portrait { Portrait }
import ./samples { count_over_face, line_of, tip_of }
import ./style { Lock, Spot, Style }
import ./tools { remove_at, without_empty_ties }

const long_left = [(-15, -96), (-66, -95), (-115, -20), (-142, 232)]
const fringe = [(9, -84), (-1, -18)]

fn on_side(places: [(Int, Int)], side: Int) -> List<(Int, Int)> {
  places.map(((x, y)) => (x * side, y))
}

fn lock_along(path: [Point]) -> Lock { Lock { spots: path.map(at => Spot.near(at)), dye: :brown } }

// How many strands lie on the lower half of the face, on its left (-1) or its right (1).
fn count_on_cheek(style: Style, side: Int) -> Size {
  Hair.grow(style).strands.count(strand => {
    strand.path.any(at => at.x * F64(side) > 0.0 and at.y > 26.0 and at.length() < 100.0)
  })
}

test "a fringe and one long lock leave the face clear" {
  side = each(1, -1)
  locks = [on_side(long_left, side), on_side(fringe, side)].map(it => lock_along(line_of(it)))
  style = Style { locks }
  tips = Hair.grow(style).strands.map(strand => tip_of(strand))
  expect count_over_face(style) == 0 and count_on_cheek(style, side) == 0
  expect tips.size == 600 and tips.count(tip => tip.x * F64(side) < -60.0 and tip.y > 100.0) > 100
  expect tips.count(tip => tip.x.abs() < 60.0 and -40.0 < tip.y < 0.0) > 100
}

test "taking one side's lock out of Braids leaves the face clear" {
  style = without_empty_ties(remove_at(Idea.braids.style(:tan), point(72.0, -85.0)))
  expect style.locks.size == 2 and style.ties.map(tie => tie.at) == [Spot { x: -116, y: 36 }]
  expect count_over_face(style) == 0 and count_on_cheek(style, 1) == 0
}

test "a spike beside a long lock leaves the face clear" {
  spike = Lock.through([(83, -39), (87, -88), (90, -141)])
  style = Style { locks: [spike, Lock.through([(90, -19), (157, 31), (158, 89), (193, 134)])] }
  expect count_over_face(style) == 0 and count_on_cheek(style, -1) == 0
}

test "a fringe and one long lock paint no cage, on the stage or in a portrait" with test_tabs {
  set_time_limit(120s)
  side = each(1, -1)
  tab = open_page()
  tab.set_reduced_motion(true)
  tab.click("Blue hair")
  draw(tab, on_side(long_left, side))
  draw(tab, on_side(fringe, side))
  expect tally(tab) == ["2 locks", "600 strands"]
  bare = on_side(List.filled_by(40, i => (i % 10 * 10 - 30, 10 + i / 10 * 20)), side)
  hairy = on_side([(20, -50), (-115, 60)], side)
  expect not bare.any(((x, y)) => is_blue(color_at(tab, x, y)))
  expect hairy.all(((x, y)) => is_blue(color_at(tab, x, y)))
  ride(tab)
  touch_the_railing(tab)
  shown = Portrait { style: saved_style(tab), trips: 1 }
  expect not in_before_print(tab, shown, line_of(bare)).any(is_blue)
  expect in_before_print(tab, shown, line_of(hairy)).all(is_blue)
}
