// Flipped hair, on the page.
import test_tabs { BrowserTab, becomes_true, css, wait }
import ./geometry { point }
import ./hair { Hair }
import ./playing {
  color_at, draw, dye_of, has_falling_ends, in_before_print, in_print, is_blue, is_ginger, is_pink,
  move_to, on_stage, open_page, open_with, ride, row_from, saved_style, start_drawing,
  streak_stroke, tally, tan_skin, touch_the_railing, white, yellow_band,
}
import ./portrait { Portrait }
import ./samples { long, side_parting, spikes }
import ./style { Dye, Spot, Style }
import ./tools { add_tie }

with test_tabs

fn braided() -> Style { add_tie(long, point(122.0, 0.0), :braid) }

// Whether each of that braid's bands shows on the left, and then on the right.
fn bands_shown(tab: BrowserTab) -> List<Bool> {
  [(-122, 0), (-141, 195), (122, 0), (141, 195)].map(((x, y)) => color_at(tab, x, y) == yellow_band)
}

test "flipped hair is painted on the other side, with its parting's line" {
  set_time_limit(120s)
  is_flipped = each(false, true)
  side = if is_flipped { -1 } else { 1 }
  tab = open_with(Style { ..side_parting, is_flipped })
  expect is_ginger(color_at(tab, side * -108, 60)) and is_blue(color_at(tab, side * 108, 60))
  parting = Hair.grow(side_parting).parting.map(at => Spot.near(at))
  expect parting.count(at => color_at(tab, side * at.x, at.y) == tan_skin) > parting.size / 2
  expect parting.all(at => is_blue(color_at(tab, side * -at.x, at.y)))
}

test "the slide, the railing and the child aren't mirrored" {
  set_time_limit(120s)

  // The last two are the glints in the eyes, which are both right of their pupils' middles.
  places = [(-260, 280), (260, 280), (280, 165), (-280, 165), (-32, 8), (38, 8)]
  colors = [long, long.flipped()].map(style => {
    tab = open_with(style)
    places.map(((x, y)) => color_at(tab, x, y))
  })

  expect colors[0] == colors[1] and colors[0][4..] == [white, white]
}

test "a flipped braid has its bands on the left, on the stage and in both prints" {
  set_time_limit(120s)
  shown = Portrait { style: braided().flipped(), trips: 1 }
  tab = open_with(shown.style)
  expect bands_shown(tab) == [true, true, false, false]
  tab.click("Portrait 1: 1 trip down the slide")
  places = [point(-122.0, 0.0), point(-141.0, 195.0), point(122.0, 0.0), point(141.0, 195.0)]
  for print in 0..2 {
    expect in_print(tab, shown, print, places).map(it => it == yellow_band)
      == [true, true, false, false]
  }
}

// The middle of the pink hair from left to right, in pixels, part of the way down the slide.
fn middle_on_slide(style: Style) -> F64 {
  tab = open_with(style)
  tab.click("Go down the slide")
  wait(3250ms)
  box = tab.bounding_box(css("#stage"))
  var found = List<F64>()
  for column in 0..30 {
    for row in 0..15 {
      (x, y) = (box.width * F64(column) / 30.0, box.height * (0.3 + F64(row) / 30.0))
      if is_pink(tab.color_at(css("#stage"), x, y)) { found.push(x) }
    }
  }

  found.sum() / F64(found.size)
}

test "flipped hair still streams behind on the slide" {
  set_time_limit(120s)
  pink = long.dyed(:pink)
  expect middle_on_slide(pink.flipped()).is_near(middle_on_slide(pink), 10.0)
}

// Whether any blue shows across the hair at the left shoulder, and at the right.
fn has_blue(tab: BrowserTab) -> List<Bool> {
  wait(250ms)
  [-1, 1].map(side => on_stage(tab, row_from(100, 140, side, 17)).any(is_blue))
}

test "on a flipped head, a lock grows under the pointer and Remove takes the braid that's seen" {
  set_time_limit(120s)
  tab = open_with(braided().flipped())
  tab.click("Blue hair")
  start_drawing(tab, streak_stroke)

  // The line itself is white, and the hair grows round it before it's let go.
  expect color_at(tab, 130, 95) == white and color_at(tab, -130, 95) != white
  expect has_blue(tab) == [false, true]
  tab.pointer_up()
  expect has_blue(tab) == [false, true] and bands_shown(tab)[0]
  tab.click("Remove")
  draw(tab, [(-122, 0)])
  expect tally(tab) == ["3 locks", "600 strands", "parted"]
}

test "on a flipped head, Cut cuts at its line, and the ends drop from there" {
  set_time_limit(120s)
  tab = open_with(long.flipped())
  tab.set_frame_rate(10)
  tab.click("Cut")
  draw(tab, [(40, 100), (200, 100)])
  wait(800ms)
  expect [-1, 1].map(side => has_falling_ends(tab, side)) == [false, true]
  wait(1200ms)
  expect is_ginger(color_at(tab, -128, 150)) and not is_ginger(color_at(tab, 128, 150))
}

test "with flipped hair, the railing and the slide are still tapped where they stand" {
  tab = open_with(long.flipped())
  draw(tab, [(320, 260)])
  expect tab.is_visible("No static yet. Go down the slide first!")
  draw(tab, [(-280, 260)])
  expect tab.texts(css(".hint")) == ["Off to the ladder…"]
}

const rainbow: List<Dye?> = [:pink, :ginger, :blond, :green, :blue]

// A place in each of the five spikes, from left to right.
const on_spikes = [(-150, -95), (-82, -140), (8, -170), (82, -140), (150, -95)]

fn spike_colors(tab: BrowserTab) -> List<Dye?> {
  on_spikes[..].map(((x, y)) => dye_of(color_at(tab, x, y)))
}

test "a flip is one step of Undo and Redo, and a ready-made style comes unflipped" {
  set_time_limit(120s)
  tab = open_page()
  tab.click("Spikes")
  expect spike_colors(tab) == rainbow
  tab.click("Flip")
  expect spike_colors(tab) == rainbow.reversed() and tally(tab) == ["5 locks", "600 strands"]
  tab.click("Undo")
  expect spike_colors(tab) == rainbow
  tab.click("Redo")
  expect spike_colors(tab) == rainbow.reversed()
  tab.click("Spikes")
  expect spike_colors(tab) == rainbow
  tab.click("Flip")
  tab.click("Start over")
  expect saved_style(tab) == Style {}
}

test "Flip leaves the tool, color and skin, and a second one gives back what was saved" {
  set_time_limit(120s)
  tab = open_with(braided())
  chosen = ["Deep skin", "Green hair", "Cut"]
  for choice in chosen { tab.click(choice) }
  draw(tab, [(-40, 100), (-200, 100)])
  before = saved_style(tab)
  tab.click("Flip")
  expect saved_style(tab) == Style { ..before, is_flipped: true }
  expect chosen.all(choice => tab.attribute(choice, "aria-pressed") == "true")
  tab.click("Flip")
  expect saved_style(tab) == before
}

test "a new skin or color leaves the style flipped" {
  tab = open_with(spikes.flipped())
  tab.click("Deep skin")
  tab.click("Dye it all")
  expect saved_style(tab) == Style { ..spikes.dyed(:brown), skin: :deep, is_flipped: true }
}

test "a flipped braid stays on the left through three trips, a portrait and a reload" {
  set_time_limit(120s)
  tab = open_page()
  tab.set_reduced_motion(true)
  tab.click("Long")
  tab.click("Braid")
  draw(tab, [(122, 0)])
  expect bands_shown(tab) == [false, false, true, true]
  tab.click("Flip")
  expect bands_shown(tab) == [true, true, false, false]
  for _ in 0..3 { ride(tab) }
  expect tally(tab) == ["2 locks", "600 strands", "300 tied", "parted"]
  touch_the_railing(tab)
  shown = Portrait { style: braided().flipped(), trips: 3 }
  for print in 0..2 {
    expect in_print(tab, shown, print, [point(-141.0, 195.0)]) == [yellow_band]
  }

  tab.reload()
  expect bands_shown(tab) == [true, true, false, false]
}

test "Flip needs hair with no static, works from the keyboard, and leaves portraits as they were" {
  set_time_limit(120s)
  tab = open_page()
  expect tab.is_disabled("Flip")
  tab.click("Spikes")
  expect not tab.is_disabled("Flip")
  tab.click("Go down the slide")
  expect tab.is_disabled("Flip")
  wait(5500ms)
  expect tab.is_disabled("Flip")
  tab.click("Touch the railing")
  wait(1500ms)
  expect tab.is_disabled("Flip")
  wait(1500ms)
  tab.click("Keep playing")
  tab.focus("Curls")
  tab.press("tab")
  tab.press("enter")
  expect tab.is_focused("Flip") and spike_colors(tab) == rainbow.reversed()
  tab.click("Portrait 1: 1 trip down the slide")
  places = on_spikes.map(((x, y)) => point(F64(x), F64(y)))
  expect in_before_print(tab, Portrait { style: spikes, trips: 1 }, places).map(dye_of) == rainbow

  // The same style the other way round is a different portrait.
  tab.click("Keep playing")
  ride(tab)
  touch_the_railing(tab)
  expect tab.count(css(".prints button")) == 2
}

test "Flip drops a half-drawn lock or cut" {
  tab = open_with(spikes)
  tab.click(each("Draw", "Cut"))
  move_to(tab, 20, -120)
  tab.pointer_down()
  move_to(tab, 250, -120)
  expect color_at(tab, 220, -120) == white
  tab.press_in("Flip", "enter")
  expect color_at(tab, 220, -120) != white and tally(tab) == ["5 locks", "600 strands"]
  tab.pointer_up()
  expect saved_style(tab) == spikes.flipped()
}

test "a flip shows in another tab, and a lock that's being drawn there stays under its pointer" {
  set_time_limit(120s)
  (first, second) = (open_with(braided()), open_page())
  first.click("Blue hair")
  start_drawing(first, streak_stroke)
  second.click("Flip")
  expect becomes_true(5s, () => bands_shown(first)[0])
  first.pointer_up()
  expect becomes_true(5s, () => tally(second)[0] == "3 locks")
  for tab in [first, second] {
    expect has_blue(tab) == [false, true] and bands_shown(tab) == [true, true, false, false]
  }
}

test "Flip, Undo, Redo and Start over fit in one row, and can be pressed, on any screen" {
  tab = open_page()
  width = each(320, 390, 1280)
  tab.resize(width, 800)
  tab.click("Spikes")
  expect not tab.overflows_horizontally(css("html"))
  var edge = 0.0
  for label in ["Flip", "Undo", "Redo", "Start over"] {
    tab.click(label)
    box = tab.bounding_box(label)
    expect box.y == tab.bounding_box("Flip").y and not tab.overflows_horizontally(label)
    expect box.x >= edge - 0.1 and box.x + box.width <= F64(width)
    if width < 400 { expect min(box.width, box.height) >= 44.0 }
    edge = box.x + box.width
  }
}
