// Flipping a style, and using the tools on one that's flipped.
import json
import random
import ./geometry { Point, distance, first_crossing, path_length, point, polar }
import ./hair { Hair }
import ./haircut { clippings_of }
import ./samples {
  after_using, blue_streak, count_over_face, cut, is_start_of, line_of, long, scribbles,
  side_parting, spike, tip_of,
}
import ./strand { Strand }
import ./style { Dye, Mistake, Style }
import ./tools { Tool, add_tie, remove_at, without_empty_ties }

fn opposite(at: Point) -> Point { point(-at.x, at.y) }

// Where a place in the hair is seen. flip_page.tests checks that the page paints it there.
fn seen_at(style: Style, at: Point) -> Point {
  if style.is_flipped { opposite(at) } else { at }
}

fn seen_strands(style: Style) -> List<Strand> {
  Hair.grow(style).strands.map(it => Strand { ..it, path: it.path.map(at => seen_at(style, at)) })
}

fn seen_bands(style: Style) -> List<(Point, Point)> {
  Hair.grow(style).bundles.map(it => {
    (seen_at(style, it.top.center.to_point()), seen_at(style, it.end.center.to_point()))
  })
}

// How many strands of a color end on the left, and on the right.
fn count_sides(style: Style, dye: Dye) -> (Size, Size) {
  tips = seen_strands(style).filter(it => it.dye == dye).map(tip_of)
  (tips.count(it => it.x < 0.0), tips.count(it => it.x > 0.0))
}

test "a side parting changes sides, and flipping again brings back every strand" {
  flipped = side_parting.flipped()
  expect count_sides(side_parting, :ginger) == (178, 0)
    and count_sides(flipped, :ginger) == (0, 178)
  hair = Hair.grow(flipped)
  expect not hair.parting.is_empty() and hair.parting.all(at => seen_at(flipped, at).x > 0.0)
  expect hair.guides.size == 2 and hair.strands.size == 600 and count_over_face(flipped) == 0
  expect seen_strands(flipped.flipped()) == seen_strands(side_parting)
}

test "a braid changes sides with all of its strands, and the other side hangs loose" {
  braided = add_tie(long, point(122.0, 0.0), :braid)
  expect seen_bands(braided) == [(point(122.0, 0.0), point(141.0, 195.0))]
  flipped = braided.flipped()
  expect seen_bands(flipped) == [(point(-122.0, 0.0), point(-141.0, 195.0))]
  expect Hair.grow(flipped).tied_count() == 300
  expect seen_strands(flipped).all(it => (it.bundle is none) == (tip_of(it).x > 0.0))
}

test "a lock is drawn, and a braid removed, where they're seen" {
  style = add_tie(long, point(122.0, 0.0), :braid).flipped().with_lock(blue_streak)
  (left, right) = count_sides(style, :blue)
  expect left == 0 and right > 100
  expect remove_at(style, point(-122.0, 0.0)) == Style { ..style, ties: [] }
  expect remove_at(style, point(135.0, 200.0)).ties == style.ties
}

test "a tail on top of the head hangs on the other side, and leaves the face clear" {
  tied = add_tie(long, point(0.0, -100.0), :ponytail)
  for (style, side) in [(tied, 1.0), (tied.flipped(), -1.0)] {
    tail = seen_strands(style).filter(it => it.bundle == 0)
    expect tail.size == 296 and tail.all(it => tip_of(it).x * side > 0.0)
    expect seen_bands(style)[0].0 == point(0.0, -100.0) and count_over_face(style) == 0
  }
}

test "a haircut changes sides, and the next cut's ends come off where its line is" {
  flipped = cut(long, [(40, 100), (200, 100)]).flipped()
  expect seen_strands(flipped).all(it => tip_of(it).y.is_near(100.0, 0.01) == (tip_of(it).x < 0.0))
  expect cut(flipped, [(-40, 150), (-200, 150)]) fails Mistake.nothing_to_cut
  ends = clippings_of(flipped, Hair.grow(flipped), line_of([(40, 150), (200, 150)]))
  expect ends.size == 300 and ends.all(end => end.path.all(at => at.x > 40.0))
}

test "a head that Remove has left bald isn't flipped" {
  flipped = Style { locks: [spike, spike] }.flipped()
  one_left = remove_at(flipped, point(0.0, -150.0))
  expect one_left.is_flipped and remove_at(one_left, point(0.0, -150.0)) == Style {}
}

test "a flip is saved, and a style that was saved before there were flips has none" {
  expect json.decode<Style>(json.encode(long.flipped())) == long.flipped()
  saved = `{"locks":[{"spots":[{"x":0,"y":-90},{"x":0,"y":-200}],"dye":"green"}],"skin":"tan"}`
  expect json.decode<Style>(saved) == Style { locks: [spike] }
}

// The page drops empty ties at each save, and a style from an earlier version may have some.
test "two flips give back the same hair, even if empty ties are dropped on the way" (seed: u16) {
  set_time_limit(120s)
  saved = scribbles(seed)
  back = without_empty_ties(without_empty_ties(saved.flipped()).flipped())
  expect seen_strands(back) == seen_strands(saved) and seen_bands(back) == seen_bands(saved)
}

fn expect_done_at_pointer(tool: Tool, before: Style, after: Style, line: [Point]) {
  if after.locks.size > before.locks.size {
    start = Hair.grow(after).guides[before.locks.size].path[0]
    expect distance(seen_at(after, start), line[0]) < 1.0
  } else if after.ties.size > before.ties.size {
    expect distance(seen_bands(after)[before.ties.size].0, line[0]) < 1.0
  } else if tool == :cut and before.ties.is_empty() {
    now = seen_strands(after)
    for root, was in seen_strands(before) {
      left = min(max(first_crossing(was.path, line) else 1e9, 12.0), path_length(was.path))
      expect is_start_of(now[root].path, was.path)
        and path_length(now[root].path).is_near(left, 0.011)
    }
  }
}

// `twin` is never flipped. It gets each move mirrored, for as long as the other style is flipped.
test "between flips, the tools work at the pointer and as they would in a mirror" (seed: u16) {
  set_time_limit(120s)
  var rng = random.new(seed), twin = without_empty_ties(scribbles(seed))
  var style = twin.flipped(), is_mirrored = true
  for _ in 0..5 {
    tool = Tool.all[rng.below(Tool.all.size)]
    path = seen_strands(style)[rng.below(600)].path
    at = path[if tool == :draw { 0 } else { rng.below(path.size) }] + polar(rng.float() * 6.3, 9.0)
    line = [at, at + polar(rng.float() * 6.3, 30.0 + rng.float() * 200.0)]
    changed = without_empty_ties(after_using(tool, style, line).style else style)
    if changed.locks.is_empty() { break }
    expect_done_at_pointer(tool, style, changed, line)
    style = changed
    twin_line = if is_mirrored { line.map(opposite) } else { line[..] }
    twin = without_empty_ties(after_using(tool, twin, twin_line).style else twin)
    expect style == Style { ..twin, is_flipped: is_mirrored }
    if rng.chance(0.3) {
      style = style.flipped()
      is_mirrored = not is_mirrored
    }
  }
}
