import test_tabs { BrowserTab, becomes_true, css }
import ./playing { is_ginger, open_page, ride, touch_the_railing }

with test_tabs

// How many of 24 places in a row just above the head have ginger hair. The left print is 0.
fn hair_across(tab: BrowserTab, photo: Str, print: Int) -> Size {
  width = tab.bounding_box(photo).width
  List
    .filled_by(24, i => {
      tab.color_at(photo, width * (0.05 + F64(print) * 0.487 + F64(i) * 0.018), width * 0.25)
    })
    .count(color => is_ginger(color))
}

test "the railing takes a portrait of the hair standing and settled, which can be saved" {
  set_time_limit(120s)
  tab = open_page()
  tab.set_reduced_motion(true)
  tab.click("Long")
  for _ in 0..4 { ride(tab) }
  touch_the_railing(tab)
  photo = css("#portrait")
  expect tab.attribute(photo, "aria-label")
    == "Hair standing up after 4 trips down the slide, and settled again"
  expect hair_across(tab, photo, 0) >= 8 and hair_across(tab, photo, 1) == 0
  tab.click("Save picture")
  expect becomes_true(10s, () => tab.downloads().size == 1)
  expect tab.downloads()[0].name == "hair-after-the-slide.png"
  expect tab.downloads()[0].body[1..4] == "PNG".bytes
}

test "the gallery lists portraits newest first, each with its own picture" {
  set_time_limit(120s)
  tab = open_page()
  tab.set_reduced_motion(true)
  expect tab.count(css(".prints button")) == 0
  for (idea, trips) in [("Bob", 1), ("Long", 3)] {
    tab.click(idea)
    for _ in 0..trips { ride(tab) }
    touch_the_railing(tab)
    tab.click("Keep playing")
  }

  expect hair_across(tab, css(".prints :first-child > canvas"), 0) > 0
  expect hair_across(tab, css(".prints :last-child > canvas"), 0) == 0
  expect tab.is_visible("Portrait 1: 3 trips down the slide")
  tab.click("Portrait 2: 1 trip down the slide")
  expect tab.is_visible("Save picture")
}
