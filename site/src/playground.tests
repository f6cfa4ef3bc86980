import test_tabs { BrowserTab, css, wait }
import ./playing {
  color_at, draw, is_ginger, is_pink, left_stroke, move_to, open_page, ride, tally,
  touch_the_railing,
}

with test_tabs

const trip_hint = "Off to the ladder…"

fn static_of(tab: BrowserTab) -> List<Text> { tab.texts(css(".static output")) }

// The sky shows between lifted strands, so this tries twelve places beside the head.
fn hair_in_the_air(tab: BrowserTab) -> Size {
  List.filled_by(12, i => color_at(tab, 160, i * 4 - 24)).count(color => is_ginger(color))
}

test "hair stands up after the slide, and lies just as it did after the railing" {
  set_time_limit(120s)
  tab = open_page()
  tab.click("Long")
  before = color_at(tab, 128, 150)
  expect hair_in_the_air(tab) == 0
  expect is_ginger(before)
    and static_of(tab) == ["No static"]
    and tab.is_disabled("Touch the railing")
  ride(tab)
  expect static_of(tab) == ["1 slide"] and tab.count(css(".bolt.lit")) == 1
  ride(tab)
  expect static_of(tab) == ["2 slides"] and tab.count(css(".bolt.lit")) == 2
  expect tally(tab) == ["2 locks", "600 strands", "parted"]
  expect hair_in_the_air(tab) >= 6
  touch_the_railing(tab)
  expect static_of(tab) == ["No static"] and color_at(tab, 128, 150) == before
  expect tally(tab) == ["2 locks", "600 strands", "parted"]
}

test "a bald child, and hair with no static, get advice" {
  tab = open_page()
  tab.click("Go down the slide")
  expect tab.is_visible("Draw some hair first, so there's something to stand up!")
  draw(tab, [(300, 200)])
  expect tab.is_visible("No static yet. Go down the slide first!")
}

test "tapping the slide twice makes one trip, and charged hair can't be restyled" {
  set_time_limit(120s)
  tab = open_page()
  tab.click("Spikes")
  draw(tab, [(-280, 260)])
  draw(tab, [(-280, 260)])
  expect tab.texts(css(".hint")) == [trip_hint]
  wait(6s)
  expect static_of(tab) == ["1 slide"] and tab.is_disabled("Bob") and tab.is_disabled("Undo")
  draw(tab, left_stroke)
  expect tab.is_visible("Too much static to style! Touch the railing first.")
  expect tally(tab) == ["5 locks", "600 strands"]
  draw(tab, [(320, 260)])
  wait(3s)
  expect static_of(tab) == ["No static"]
}

test "a lock can be drawn from a tip that's in front of the slide" {
  tab = open_page()
  tab.click("Spikes")
  draw(tab, [(-250, 230), (-150, 0), (-60, -85)])
  expect tally(tab)[0] == "6 locks" and not tab.is_disabled("Undo")
}

test "a lock is the same from either end, wherever on the stage its tip is" {
  set_time_limit(120s)
  tab = open_page()
  for x in [-300, -150, 150, 300] {
    for y in [-200, 50, 250] {
      draw(tab, [(0, -90), (x, y)])
      from_root = tab.stored(:local, "style")
      tab.click("Undo")
      draw(tab, [(x, y), (0, -90)])
      expect tab.stored(:local, "style") == from_root and tab.count(css(".toast")) == 0
      tab.click("Undo")
    }
  }
}

test "with reduced motion, a trip is over at once" {
  tab = open_page()
  tab.set_reduced_motion(true)
  tab.click("Bob")
  tab.click("Go down the slide")
  wait(1s)
  expect static_of(tab) == ["1 slide"]
}

test "charged pigtails are still tied, and nothing rises from the top of the head" {
  set_time_limit(120s)
  tab = open_page()
  tab.set_reduced_motion(true)
  tab.click("Pigtails")
  for _ in 0..8 { ride(tab) }
  expect static_of(tab) == ["8 slides"] and tab.count(css(".bolt.lit")) == 6
  expect tally(tab) == ["2 locks", "600 strands", "600 tied", "parted"]
  expect [-10, -5, 0, 5, 10].all(x => not is_pink(color_at(tab, x, -70)))
  expect [-10, -5, 0, 5, 10].any(x => is_pink(color_at(tab, 140 + x, 20)))
}

test "trips and the railing leave the saved style, and Undo, as they were" {
  set_time_limit(120s)
  tab = open_page()
  tab.set_reduced_motion(true)
  tab.click("Spikes")
  tab.click("Braids")
  (saved, counts) = (tab.stored(:local, "style"), tally(tab))
  expect saved is some(text) and text.contains("braid")
  for _ in 0..2 {
    ride(tab)
    expect tab.stored(:local, "style") == saved and tally(tab) == counts
  }

  touch_the_railing(tab)
  tab.click("Keep playing")
  expect tab.stored(:local, "style") == saved and tally(tab) == counts
  tab.click("Undo")
  expect tally(tab) == ["5 locks", "600 strands"]
}

test "a lock that's half drawn when a trip begins is dropped" {
  tab = open_page()
  tab.click("Spikes")
  saved = tab.stored(:local, "style")
  move_to(tab, 20, -90)
  tab.pointer_down()
  move_to(tab, 40, -200)
  expect tally(tab) == ["6 locks", "600 strands"]
  tab.press_in("Go down the slide", "enter")
  expect tally(tab) == ["5 locks", "600 strands"]
  tab.pointer_up()
  expect tab.texts(css(".hint")) == [trip_hint] and tab.stored(:local, "style") == saved
}

test "a style from another tab shows during a trip, and the trip's end doesn't undo it" {
  set_time_limit(120s)
  (rider, stylist) = (open_page(), open_page())
  rider.click("Spikes")
  rider.click("Go down the slide")
  stylist.click("Pigtails")
  saved = stylist.stored(:local, "style")
  wait(1s)
  expect static_of(rider) == ["No static"] and tally(rider).has("600 tied")
  wait(5s)
  expect static_of(rider) == ["1 slide"] and static_of(stylist) == ["No static"]
  touch_the_railing(rider)
  expect rider.stored(:local, "style") == saved and tally(rider) == tally(stylist)
}

test "charged hair quivers, unless the device asks for reduced motion" {
  set_time_limit(120s)
  is_reduced = each(false, true)
  tab = open_page()
  tab.set_reduced_motion(is_reduced)
  tab.click("Long")
  ride(tab)
  colors = List.filled_by(8, _ => color_at(tab, 160, 60))
  expect colors.all(color => color == colors[0]) == is_reduced
}

test "with Draw, a line that begins on the slide starts a trip, wherever it ends" {
  tab = open_page()
  tab.click("Long")
  draw(tab, each([(-240, 255)][..], [(-280, 260), (-280, 50)][..]))
  expect tab.texts(css(".hint")) == [trip_hint] and tab.count(css(".toast")) == 0
}

test "a line that only ends on the slide starts no trip, and nor does a tap on its rounded end" {
  tab = open_page()
  tab.click("Long")
  draw(tab, each([(-280, 50), (-280, 260)][..], [(-212, 255)][..]))
  expect tab.is_visible("Hair grows from the top of the head. Start your line there.")
  expect tab.texts(css(".hint")) == ["Drag from the top of the head to draw a lock."]
}

test "with another tool, a tap on the slide only starts a trip once the hair has static" {
  set_time_limit(120s)
  tab = open_page()
  tab.click("Long")
  tab.click("Tie")
  draw(tab, [(-280, 260)])
  expect tab.is_visible("There's no loose hair to gather there.")
  expect tab.texts(css(".hint")) == ["Tap loose hair to put a tie round it."]
  ride(tab)
  expect static_of(tab) == ["1 slide"] and tab.attribute("Tie", "aria-pressed") == "true"
  draw(tab, [(-280, 260)])
  expect tab.texts(css(".hint")) == [trip_hint]
  wait(5500ms)
  expect static_of(tab) == ["2 slides"]
}
