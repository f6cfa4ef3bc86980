import test_tabs { BrowserTab, css, wait }
import ./playing {
  color_at, draw, is_ginger, is_pink, left_stroke, open_page, ride, tally, touch_the_railing,
}

with test_tabs

fn static_of(tab: BrowserTab) -> List<Text> { tab.texts(css(".static output")) }

// The sky shows between lifted strands, so this tries twelve places beside the head.
fn hair_in_the_air(tab: BrowserTab) -> Size {
  List.filled_by(12, i => color_at(tab, 160, i * 4 - 24)).count(color => is_ginger(color))
}

test "hair stands up after the slide, and lies just as it did after the railing" {
  set_time_limit(120s)
  tab = open_page()
  tab.click("Long")
  before = color_at(tab, 128, 150)
  expect hair_in_the_air(tab) == 0
  expect is_ginger(before)
    and static_of(tab) == ["No static"]
    and tab.is_disabled("Touch the railing")
  ride(tab)
  expect static_of(tab) == ["1 slide"] and tab.count(css(".bolt.lit")) == 1
  ride(tab)
  expect static_of(tab) == ["2 slides"] and tab.count(css(".bolt.lit")) == 2
  expect tally(tab) == ["2 locks", "600 strands", "parted"]
  expect hair_in_the_air(tab) >= 6
  touch_the_railing(tab)
  expect static_of(tab) == ["No static"] and color_at(tab, 128, 150) == before
  expect tally(tab) == ["2 locks", "600 strands", "parted"]
}

test "a bald child, and hair with no static, get advice" {
  tab = open_page()
  tab.click("Go down the slide")
  expect tab.is_visible("Draw some hair first, so there's something to stand up!")
  draw(tab, [(300, 200)])
  expect tab.is_visible("No static yet. Go down the slide first!")
}

test "tapping the slide twice makes one trip, and charged hair can't be restyled" {
  set_time_limit(120s)
  tab = open_page()
  tab.click("Spikes")
  draw(tab, [(-280, 260)])
  draw(tab, [(-280, 260)])
  expect tab.texts(css(".hint")) == ["Off to the ladder…"]
  wait(6s)
  expect static_of(tab) == ["1 slide"] and tab.is_disabled("Bob") and tab.is_disabled("Undo")
  draw(tab, left_stroke)
  expect tab.is_visible("Too much static to style! Touch the railing first.")
  expect tally(tab) == ["5 locks", "600 strands"]
  draw(tab, [(320, 260)])
  wait(3s)
  expect static_of(tab) == ["No static"]
}

test "with reduced motion, a trip is over at once" {
  tab = open_page()
  tab.set_reduced_motion(true)
  tab.click("Bob")
  tab.click("Go down the slide")
  wait(1s)
  expect static_of(tab) == ["1 slide"]
}

test "charged pigtails are still tied, and nothing rises from the top of the head" {
  set_time_limit(120s)
  tab = open_page()
  tab.set_reduced_motion(true)
  tab.click("Pigtails")
  for _ in 0..8 { ride(tab) }
  expect static_of(tab) == ["8 slides"] and tab.count(css(".bolt.lit")) == 6
  expect tally(tab) == ["2 locks", "600 strands", "600 tied", "parted"]
  expect [-10, -5, 0, 5, 10].all(x => not is_pink(color_at(tab, x, -70)))
  expect [-10, -5, 0, 5, 10].any(x => is_pink(color_at(tab, 140 + x, 20)))
}
