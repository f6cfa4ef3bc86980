// The Cut tool, on the page.
import test_tabs { BrowserTab, TestColor, becomes_true, css, wait }
import ./geometry { point, polar }
import ./hair { Hair }
import ./playing {
  color_at, draw, has_falling_ends, in_before_print, in_print, is_ginger, move_to, open_page, ride,
  saved_style, tally, touch_the_railing, white,
}
import ./portrait { Portrait }
import ./samples { lengths_of, long, pigtails }
import ./style { Spot, Style }

with test_tabs

const right_side = [(40, 100), (200, 100)]

fn open_to_cut(idea: Str) -> BrowserTab {
  tab = open_page()
  tab.set_reduced_motion(true)
  tab.click(idea)
  tab.click("Cut")
  tab
}

// Whether Long's hair reaches the shoulders, on the left and on the right.
fn is_long(tab: BrowserTab) -> List<Bool> {
  [-1, 1].map(side => [120, 124, 128, 132].any(x => is_ginger(color_at(tab, side * x, 150))))
}

test "a lopsided cut shows on the stage, in both prints, and after a reload" {
  set_time_limit(120s)
  tab = open_to_cut("Long")
  expect is_long(tab) == [true, true]
  draw(tab, right_side)
  expect is_long(tab) == [true, false] and is_ginger(color_at(tab, 124, 60))
  expect tally(tab) == ["2 locks", "600 strands", "parted"]
  for _ in 0..3 { ride(tab) }
  touch_the_railing(tab)
  shown = Portrait { style: saved_style(tab), trips: 3 }
  expect in_before_print(tab, shown, [point(-128.0, 150.0), point(128.0, 150.0)]).map(is_ginger)
    == [true, false]

  // Standing up, only the hair on the left reaches this far out.
  reaching = [-1.0, 1.0].map(side => {
    places = List.filled_by(40, i => polar(side * (0.9 + F64(i) * 0.02), 350.0))
    in_print(tab, shown, 1, places).count(is_ginger)
  })

  expect reaching[0] >= 5 and reaching[1] == 0
  tab.reload()
  expect is_long(tab) == [true, false]
}

test "the line shows while it's dragged, cuts nothing until it's let go, and Escape drops it" {
  tab = open_to_cut("Long")
  move_to(tab, 40, 100)
  tab.pointer_down()
  move_to(tab, 200, 100)
  expect color_at(tab, 180, 100) == white and is_long(tab) == [true, true]
  tab.press("escape")
  expect color_at(tab, 180, 100) != white
  tab.pointer_up()
  expect saved_style(tab) == long and tab.count(css(".toast")) == 0
}

test "a cut's line can be curved, and longer than any lock" {
  tab = open_to_cut("Long")
  draw(tab, [(-300, -200), (300, -200), (300, 100), (40, 100)])
  expect is_long(tab) == [true, false]
}

test "a cut that meets no hair says so, and isn't a step of Undo" {
  tab = open_to_cut("Long")
  draw(tab, [(20, -130), (20, -40)])
  shorn = saved_style(tab)
  expect tally(tab)[1] == "600 strands" and lengths_of(shorn).any(it => it.is_near(12.0, 1e-6))
  draw(tab, [(200, -150), (260, -50)])
  expect tab.is_visible("There's nothing to cut off there. Drag a line right across the hair.")
  draw(tab, [(20, -130), (20, -40)])
  expect tab.is_visible("That hair is already as short as it can be.") and saved_style(tab) == shorn
  tab.click("Undo")
  expect saved_style(tab) == long
  tab.click("Redo")
  expect saved_style(tab) == shorn
}

test "one Undo brings back both the hair and a tie that was cut off" {
  tab = open_to_cut("Pigtails")
  draw(tab, [(100, -130), (100, 20)])
  expect tally(tab) == ["2 locks", "600 strands", "300 tied", "parted"]
  expect saved_style(tab).ties.size == 1
  tab.click("Undo")
  expect tally(tab)[2] == "600 tied" and saved_style(tab) == pigtails
}

test "a ready-made style begins uncut, and so does starting over" {
  tab = open_to_cut("Long")
  draw(tab, right_side)
  tab.click("Long")
  expect is_long(tab) == [true, true]
  draw(tab, right_side)
  tab.click("Start over")
  expect saved_style(tab) == Style {}
}

test "static locks Cut, and portraits that differ only in their haircut are both kept" {
  set_time_limit(120s)
  tab = open_to_cut("Long")
  for _ in 0..2 {
    before = saved_style(tab)
    ride(tab)
    draw(tab, [(-200, 0), (0, 0)])
    expect tab.is_disabled("Cut") and saved_style(tab) == before
    touch_the_railing(tab)
    tab.click("Keep playing")
    draw(tab, right_side)
  }

  expect tab.count(css(".prints button")) == 2
}

test "two tabs cut the same head at once, and neither loses the other's cut" {
  set_time_limit(120s)
  first = open_to_cut("Long")
  second = open_page()
  second.click("Cut")
  move_to(first, 40, 100)
  first.pointer_down()
  move_to(first, 200, 100)
  draw(second, [(-40, 100), (-200, 100)])
  expect becomes_true(5s, () => is_long(first) == [false, true])
  first.pointer_up()
  wait(2s)
  expect is_long(first) == [false, false] and is_long(second) == [false, false]
}

test "the cut ends drop uncounted and are gone in two seconds, or at once with reduced motion" {
  set_time_limit(120s)
  is_reduced = each(false, true)
  tab = open_to_cut("Long")
  tab.set_reduced_motion(is_reduced)
  tab.set_frame_rate(10)
  wait(250ms)
  expect not has_falling_ends(tab, 1)
  draw(tab, right_side)
  wait(800ms)
  expect has_falling_ends(tab, 1) == not is_reduced and tally(tab)[1] == "600 strands"
  wait(1200ms)
  expect not has_falling_ends(tab, 1) and is_long(tab) == [true, false]
}

// An earlier version of the page saved this. It's Braids, cut from (70, 100) to (116, 100) and from
// (70, 40) to (116, 40), and then flipped.
const cut_braids: [u8] = embed "cut_braids.json"

const turquoise_band = TestColor { r: 94, g: 224, b: 208, a: 255 }

// Where each tie's two bands are seen on a flipped head.
fn bands_of(hair: Hair) -> List<(Spot, Spot)> {
  hair.bundles.map(it => (it.top.center.mirrored(), it.end.center.mirrored()))
}

test "a braid that was saved after two cuts and a flip opens as it was, and can be trimmed" {
  set_time_limit(120s)
  tab = open_page()
  tab.store(:local, "style", cut_braids.utf8_lossy())
  tab.reload()
  before = saved_style(tab)
  was = Hair.grow(before)
  expect tally(tab)[2] == "344 tied" and was.strands.count(it => it.bundle == 1) == 124
  expect before.is_flipped
    and bands_of(was)[1] == (Spot { x: -116, y: 36 }, Spot { x: -124, y: 85 })
  expect [(-116, 36), (-124, 85)].all(((x, y)) => color_at(tab, x, y) == turquoise_band)
  tab.click("Cut")
  draw(tab, [(-100, 200), (-190, 200)])
  expect lengths_of(saved_style(tab)).sum() < lengths_of(before).sum()
  expect tally(tab)[2] == "344 tied" and bands_of(Hair.grow(saved_style(tab))) == bands_of(was)
}
