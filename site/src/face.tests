// Loose hair stays off the face, however its locks are blended.
import random
import test_tabs
import ./geometry { bearing, polar }
import ./hair { Hair }
import ./playing {
  color_at, draw, in_before_print, is_blue, open_page, ride, saved_style, tally, touch_the_railing,
}
import ./portrait { Portrait }
import ./samples { braids, count_over_face, cut, line_of, scribbles, tip_of }
import ./scalp { roots }
import ./style { Lock, Spot, Style }
import ./tools { remove_at, without_empty_ties }

const long_left = [(-15, -96), (-66, -95), (-115, -20), (-142, 232)]
const fringe = [(9, -84), (-1, -18)]

fn on_side(places: [(Int, Int)], side: Int) -> List<(Int, Int)> {
  places.map(((x, y)) => (x * side, y))
}

fn lock_along(path: [Point]) -> Lock { Lock { spots: path.map(at => Spot.near(at)), dye: :brown } }

// How many strands lie on the lower half of the face, on its left (-1) or its right (1).
fn count_on_cheek(style: Style, side: Int) -> Size {
  Hair.grow(style).strands.count(strand => {
    strand.path.any(at => at.x * F64(side) > 0.0 and at.y > 26.0 and at.length() < 100.0)
  })
}

test "a fringe and one long lock leave the face clear" {
  side = each(1, -1)
  locks = [on_side(long_left, side), on_side(fringe, side)].map(it => lock_along(line_of(it)))
  style = Style { locks }
  tips = Hair.grow(style).strands.map(strand => tip_of(strand))
  expect count_over_face(style) == 0 and count_on_cheek(style, side) == 0
  expect tips.size == 600 and tips.count(tip => tip.x * F64(side) < -60.0 and tip.y > 100.0) > 100
  expect tips.count(tip => tip.x.abs() < 60.0 and -40.0 < tip.y < 0.0) > 100
}

test "taking one side's lock out of Braids leaves the face clear" {
  style = without_empty_ties(remove_at(braids, point(72.0, -85.0)))
  expect style.locks.size == 2 and style.ties.map(tie => tie.at) == [Spot { x: -116, y: 36 }]
  expect count_over_face(style) == 0 and count_on_cheek(style, 1) == 0
}

test "a spike beside a long lock leaves the face clear" {
  spike = Lock.through([(83, -39), (87, -88), (90, -141)])
  style = Style { locks: [spike, Lock.through([(90, -19), (157, 31), (158, 89), (193, 134)])] }
  expect count_over_face(style) == 0 and count_on_cheek(style, -1) == 0
}

test "a fringe and one long lock paint no cage, on the stage or in a portrait" with test_tabs {
  set_time_limit(120s)
  side = each(1, -1)
  tab = open_page()
  tab.set_reduced_motion(true)
  tab.click("Blue hair")
  draw(tab, on_side(long_left, side))
  draw(tab, on_side(fringe, side))
  expect tally(tab) == ["2 locks", "600 strands"]
  bare = on_side(List.filled_by(40, i => (i % 10 * 10 - 30, 10 + i / 10 * 20)), side)
  hairy = [20, -115].map(x => on_side(List.filled_by(4, i => (x + i * 2, -35)), side))
  expect not bare.any(((x, y)) => is_blue(color_at(tab, x, y)))
  expect hairy.all(row => row.any(((x, y)) => is_blue(color_at(tab, x, y))))
  ride(tab)
  touch_the_railing(tab)
  shown = Portrait { style: saved_style(tab), trips: 1 }
  expect not in_before_print(tab, shown, line_of(bare)).any(is_blue)
  expect hairy.all(row => in_before_print(tab, shown, line_of(row)).any(is_blue))
}

// Locks as a child draws them: a fringe, a long one down either side, or a spike.
fn plain_lock(edit rng: random.Rng, kind: Int) -> Lock {
  start = roots[rng.below(600)].at
  side = if rng.chance(0.5) { -1.0 } else { 1.0 }
  (across, down) = (rng.float(), rng.float())
  match kind {
    0 => lock_along([
      point(start.x / 2.0, -80.0),
      point(start.x / 2.0 + side * across * 20.0, -14.0 - down * 25.0),
    ])
    1 => lock_along([
      point(side * start.x.abs() / 2.0, -92.0),
      point(side * 70.0, -92.0),
      point(side * 115.0, -20.0),
      point(side * (100.0 + across * 70.0), 60.0 + down * 220.0),
    ])
    else => lock_along([start, start + polar(bearing(start) + side * across, 50.0 + down * 100.0)])
  }
}

fn plain_locks(seed: u16) -> List<Lock> {
  var rng = random.new(seed)
  kinds: List<Int> = [1, if seed % 4 == 3 { 2 } else { 0 }, rng.below(3), rng.below(3)]
  kinds[..rng.between(2, 4)].map(kind => plain_lock(edit rng, kind))
}

fn is_clear_alone(lock: Lock) -> Bool { count_over_face(Style { locks: [lock] }) == 0 }

fn expect_clear_together(seed: u16) {
  for locks in [plain_locks(seed), plain_locks(seed)[..2] + scribbles(seed).locks] {
    expect count_over_face(Style { locks: locks.filter(is_clear_alone) }) == 0
  }
}

test "any locks that each leave the face clear leave it clear together" (seed: u16) {
  set_time_limit(120s)
  expect_clear_together(seed)
}

fn expect_clear_once_cut(seed: u16) {
  var rng = random.new(seed)
  shaggy = Lock.through([(rng.between(-40, 40), -80), (rng.between(-30, 30), rng.between(40, 200))])
  y = rng.between(-20, -3)
  line = [(-300, y), (-20, y), (0, rng.between(y, 20)), (20, y), (300, y)]
  locks = cut(Style { locks: [shaggy] }, line).locks + plain_locks(seed)
  expect count_over_face(Style { locks: locks.filter(is_clear_alone) }) == 0
}

test "that goes for a lock that's only clear because it was cut, too" (seed: u16) {
  set_time_limit(120s)
  expect_clear_once_cut(seed)
}

// Below the eyes it keeps to one side of the mouth, and below the brow it never doubles back.
fn looks_combed(path: [Point]) -> Bool {
  low = path.filter(at => at.y > 26.0 and at.length() < 100.0)
  for i in 1..path.size - 1 {
    is_on_face = path[i].y > -25.0 and path[i].length() < 80.0
    if is_on_face and (path[i] - path[i - 1]).dot(path[i + 1] - path[i]) < -1.0 { return false }
  }

  low.all(at => at.x < -40.0) or low.all(at => at.x > 40.0)
}

fn expect_combed(seed: u16) {
  hair = Hair.grow(Style { locks: plain_locks(seed).filter(is_clear_alone) })
  expect hair.strands.count(strand => not looks_combed(strand.path)) == 0
}

test "no blend of fringes, long locks and spikes rings the face or doubles back on it" (seed: u16) {
  set_time_limit(120s)
  expect_combed(seed)
}
