import test_tabs { TestColor, becomes_true, css, wait }
import ./playing {
  color_at, draw, in_print, is_blue, is_ginger, is_pink, left_stroke, move_to, open_page, pixel,
  ride, row_from, saved_style, tally, tan_skin, touch_the_railing, yellow_band,
}
import ./portrait { Portrait }
import ./samples { line_of }

with test_tabs

test "the head starts bald, and an idea gives it hair that leaves the face clear" {
  tab = open_page()

  // A bald scalp is the skin's color, with 22% white over it.
  expect color_at(tab, 50, -60) == TestColor { r: 227, g: 181, b: 143, a: 255 }
  tab.click("Long")
  expect is_ginger(color_at(tab, 50, -60))
  expect color_at(tab, 0, -20) == tan_skin
}

test "README.md's example goes from a bald head to a saved portrait" {
  set_time_limit(120s)
  tab = open_page()
  tab.set_reduced_motion(true)
  arrow = [(12, -88), (70, -80), (115, -40), (135, 30), (140, 120)]
  tab.click("Pink hair")
  draw(tab, arrow.map(((x, y)) => (-x, y)))
  expect tally(tab) == ["1 lock", "600 strands"] and is_pink(color_at(tab, 40, -75))
  tab.click("Blue hair")
  draw(tab, arrow)
  expect tally(tab) == ["2 locks", "600 strands", "parted"]
  tab.click("Tie")
  draw(tab, [(-125, 45)])
  expect tally(tab) == ["2 locks", "600 strands", "300 tied", "parted"]
  for _ in 0..2 { ride(tab) }
  touch_the_railing(tab)
  expect tab.is_visible("Portrait 1: 2 trips down the slide")
  shown = Portrait { style: saved_style(tab), trips: 2 }
  expect in_print(tab, shown, 1, line_of([(-125, 45)])) == [yellow_band]
  expect in_print(tab, shown, 1, row_from(100, -150, 1, 20)).any(is_blue)
  tab.click("Save picture")
  expect becomes_true(10s, () => tab.downloads().size == 1)
  expect tab.downloads()[0].name == "hair-after-the-slide.png"
}

test "the child stands between the slide and the railing" {
  tab = open_page()
  expect color_at(tab, -260, 280) == TestColor { r: 255, g: 210, b: 63, a: 255 }
  expect color_at(tab, 280, 165) == TestColor { r: 242, g: 246, b: 251, a: 255 }
}

test "the style and the portraits are still there after a reload" {
  set_time_limit(120s)
  tab = open_page()
  tab.set_reduced_motion(true)
  tab.click("Pigtails")
  ride(tab)
  touch_the_railing(tab)
  tab.reload()
  expect tally(tab) == ["2 locks", "600 strands", "600 tied", "parted"]
  expect tab.is_visible("Portrait 1: 1 trip down the slide")
}

test "two tabs draw on the same head at once, and neither loses the other's lock" {
  set_time_limit(120s)
  (first, second) = (open_page(), open_page())
  move_to(first, 4, -95)
  first.pointer_down()
  move_to(first, 120, -40)
  draw(second, left_stroke)
  first.pointer_up()
  expect becomes_true(5s, () => tally(second) == ["2 locks", "600 strands", "parted"])
  expect tally(first) == tally(second) and second.is_disabled("Undo")
}

test "a damaged save gives a bald head to start from" {
  tab = open_page()
  tab.store(:local, "style", `{"locks":[{"spots":[],"dye":"pink"}]}`)
  tab.reload()
  expect tally(tab) == ["0 locks", "0 strands"]
}

test "the hair can be styled even if it can't be saved" {
  tab = open_page()
  tab.set_storage_full(true)
  tab.click("Spikes")
  expect tally(tab) == ["5 locks", "600 strands"]
}

test "the sound stays off once it's turned off" {
  tab = open_page()
  expect tab.attribute("Sound", "aria-pressed") == "true"
  tab.click("Sound")
  tab.reload()
  expect tab.attribute("Sound", "aria-pressed") == "false"
}

test "the keys undo, redo and drop a lock, but not during a trip" {
  tab = open_page()
  tab.click("Spikes")
  tab.press("ctrl+z")
  expect tally(tab) == ["0 locks", "0 strands"]
  tab.press("ctrl+shift+z")
  move_to(tab, 20, -90)
  tab.pointer_down()
  move_to(tab, 40, -200)
  expect tally(tab) == ["6 locks", "600 strands"]
  tab.press("escape")
  tab.pointer_up()
  tab.click("Go down the slide")
  tab.press("ctrl+z")
  expect tally(tab) == ["5 locks", "600 strands"]
}

test "on a phone, the stage, the slide's button and the tools are all on the first screen" {
  tab = open_page()
  tab.resize(390, 800)
  expect not tab.overflows_horizontally(css("html"))
  for target in [css("#stage"), "Go down the slide", "Draw", "Cut", "Tie", "Braid", "Remove"] {
    expect tab.bounding_box(target).y + tab.bounding_box(target).height <= 800.0
  }

  draw(tab, left_stroke)
  expect tally(tab) == ["1 lock", "600 strands"]
}

test "the five tools fit in one row, and are big enough for a finger, on any screen" {
  tab = open_page()
  tab.resize(each(320, 390, 1280), 800)
  expect not tab.overflows_horizontally(css("html"))
  for tool in ["Draw", "Cut", "Tie", "Braid", "Remove"] {
    box = tab.bounding_box(tool)
    expect box.y == tab.bounding_box("Draw").y and min(box.width, box.height) >= 44.0
    expect not tab.overflows_horizontally(tool)
  }
}

test "clicking about at random breaks nothing" {
  set_time_limit(120s)
  tab = open_page()
  tab.set_reduced_motion(true)
  tab.click("Braids")
  expect tab.run_random_steps(40) succeeds
}

test "advice doesn't cover the railing's button on a short screen" {
  tab = open_page()
  tab.resize(1366, 650)
  tab.click("Go down the slide")
  expect not tab.bounding_box(css(".toast")).overlaps(tab.bounding_box("Touch the railing"))
}

test "repeated advice piles up, and takes the taps on what it covers" {
  tab = open_page()
  tab.resize(932, 430)
  for _ in 0..3 { draw(tab, [(-300, -250)]) }
  expect tab.count(css(".toast")) == 3

  // A fringe can't be drawn up from between the eyes until the advice has gone from there.
  (stage, pile) = (tab.bounding_box(css("#stage")), tab.bounding_box(css(".toasts")))
  (x, y) = pixel(tab, 0, 10)
  tab.point_at(css(".toasts"), stage.x + x - pile.x, stage.y + y - pile.y)
  tab.pointer_down()
  move_to(tab, 0, -95)
  tab.pointer_up()
  expect tally(tab)[0] == "0 locks"
  wait(10s)
  draw(tab, [(0, 10), (0, -95)])
  expect tally(tab)[0] == "1 lock"
}

test "a style, a trip and a portrait need only the keyboard" {
  set_time_limit(120s)
  tab = open_page()
  tab.set_reduced_motion(true)
  for control in ["Pigtails", "Go down the slide", "Touch the railing"] {
    for _ in 0..40 {
      if tab.is_focused(control) { break }
      tab.press("tab")
    }

    expect tab.is_focused(control)
    tab.press("enter")
    wait(1s)
  }

  expect tab.is_focused("Keep playing")
  tab.press("enter")
  expect tab.is_visible("Portrait 1: 1 trip down the slide")
}
