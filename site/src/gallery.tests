import json
import test_tabs { BrowserTab, becomes_true, css, wait }
import ./playing { is_ginger, open_page, ride, touch_the_railing }
import ./style { Style }

with test_tabs

// How many of 24 places in a row have ginger hair. The left print is 0. `down` is a share of the
// photo's width, and the usual row is just above the head.
fn hair_across(tab: BrowserTab, photo: Str, print: Int, down: F64 = 0.25) -> Size {
  width = tab.bounding_box(photo).width
  List
    .filled_by(24, i => {
      tab.color_at(photo, width * (0.05 + F64(print) * 0.487 + F64(i) * 0.018), width * down)
    })
    .count(color => is_ginger(color))
}

test "the railing takes a portrait of the hair settled and standing, which can be saved" {
  set_time_limit(120s)
  tab = open_page()
  tab.set_reduced_motion(true)
  tab.click("Long")
  for _ in 0..4 { ride(tab) }
  touch_the_railing(tab)
  photo = css("#portrait")
  expect tab.attribute(photo, "aria-label")
    == "Hair settled before the slide, and standing up after 4 trips down the slide"
  expect hair_across(tab, photo, 0) == 0 and hair_across(tab, photo, 1) >= 8
  tab.click("Save picture")
  expect becomes_true(10s, () => tab.downloads().size == 1)
  expect tab.downloads()[0].name == "hair-after-the-slide.png"
  expect tab.downloads()[0].body[1..4] == "PNG".bytes
}

test "the gallery lists portraits newest first, each with its own picture" {
  set_time_limit(120s)
  tab = open_page()
  tab.set_reduced_motion(true)
  expect tab.count(css(".prints button")) == 0
  for (idea, trips) in [("Bob", 1), ("Long", 3)] {
    tab.click(idea)
    for _ in 0..trips { ride(tab) }
    touch_the_railing(tab)
    tab.click("Keep playing")
  }

  expect hair_across(tab, css(".prints :first-child > canvas"), 1) > 0
  expect hair_across(tab, css(".prints :last-child > canvas"), 1) == 0
  expect tab.is_visible("Portrait 1: 3 trips down the slide")
  tab.click("Portrait 2: 1 trip down the slide")
  expect tab.is_visible("Save picture")
}

test "after one trip, long hair lies down on the left and is lifted on the right" {
  set_time_limit(120s)
  tab = open_page()
  tab.set_reduced_motion(true)
  tab.click("Long")
  ride(tab)
  touch_the_railing(tab)
  photo = css("#portrait")
  expect hair_across(tab, photo, 0, down: 0.32) <= 6
  expect hair_across(tab, photo, 1, down: 0.32) >= 11
  expect tab.attribute(photo, "aria-label")
    == "Hair settled before the slide, and standing up after 1 trip down the slide"
}

test "a portrait that was already kept has the hair standing up on the right" {
  set_time_limit(120s)
  tab = open_page()
  spots = `[{"x":4,"y":-95},{"x":70,"y":-85},{"x":112,"y":-20},{"x":120,"y":180}]`
  style = `{"locks":[{"spots":` + spots + `,"dye":"ginger"}],"ties":[],"skin":"tan"}`
  tab.store(:local, "portraits", `{"portraits":[{"style":` + style + `,"trips":3}]}`)
  tab.reload()
  small = css(".prints canvas")
  expect hair_across(tab, small, 0) == 0 and hair_across(tab, small, 1) > 0
  tab.click("Portrait 1: 3 trips down the slide")
  expect hair_across(tab, css("#portrait"), 0) == 0 and hair_across(tab, css("#portrait"), 1) > 0
}

test "a new portrait takes the place of one that was opened while the hair settled" {
  set_time_limit(120s)
  tab = open_page()
  tab.click("Bob")
  ride(tab)
  touch_the_railing(tab)
  tab.click("Keep playing")
  tab.click("Long")
  for _ in 0..2 { ride(tab) }
  tab.click("Touch the railing")
  tab.click("Portrait 1: 1 trip down the slide")
  expect hair_across(tab, css("#portrait"), 1) == 0
  wait(3s)
  expect tab.attribute(css("#portrait"), "aria-label")
    == "Hair settled before the slide, and standing up after 2 trips down the slide"
  expect hair_across(tab, css("#portrait"), 1) > 0
}

test "a portrait is of the style as it is once the hair has settled, whichever tab changed it" {
  set_time_limit(120s)
  (tab, other) = (open_page(), open_page())
  tab.click("Long")
  ride(tab)
  tab.click("Touch the railing")
  wait(1s)
  other.click("Start over")
  wait(2s)
  kept = json.decode<Album>(tab.stored(:local, "portraits") else panic("nothing is saved"))
  expect kept.portraits == [Portrait { style: Style {}, trips: 1 }]
  expect [0, 1].all(print => hair_across(tab, css("#portrait"), print, down: 0.32) == 0)
}

// Here only portraits of two trips are ginger, so a picture can be checked against its description.
fn expect_pictures_as_described(tab: BrowserTab) {
  var photos = List.filled_by(
    tab.count(css(".prints button")),
    i => css(".prints > :nth-child({i + 1}) > canvas"),
  )
  if tab.count(css("#portrait")) > 0 { photos.push(css("#portrait")) }
  for photo in photos {
    expect (hair_across(tab, photo, 1) > 0) == tab.name_of(photo).contains("after 2 trips")
  }
}

test "every picture is the one that it's described as, whatever arrives while one is open" {
  set_time_limit(120s)
  (tab, other) = (open_page(), open_page())
  tab.click("Bob")
  ride(tab)
  touch_the_railing(tab)
  tab.click("Keep playing")

  // The newcomer is taken in this tab or another, and is new or the same again.
  taker = if each(true, false) { tab } else { other }
  (idea, trips) = each(("Long", 2), ("Bob", 1))
  taker.click(idea)
  for _ in 0..trips { ride(taker) }
  taker.click("Touch the railing")
  tab.click("Portrait 1: 1 trip down the slide")
  expect_pictures_as_described(tab)
  wait(3s)
  expect tab.count(css(".prints button")) == trips
  expect_pictures_as_described(tab)
}

// Where the ink begins and ends along a row under a print, from that print's middle. All of these
// are in the saved picture's pixels.
fn ink_along(tab: BrowserTab, print: Int, row: F64) -> (Int, Int)? {
  photo = css("#portrait")
  (scale, middle) = (tab.bounding_box(photo).width / 1500.0, [385, 1115][print])
  inked = List.filled_by(230, i => i * 3 - 345).filter(x => {
    tab.color_at(photo, F64(middle + x) * scale, row * scale).g < 170
  })

  (try inked.first(), try inked.last())
}

// This goes by the shapes that the words have in any font.
test "the words painted under each print are its own, whether the hair is flipped or not" {
  set_time_limit(120s)
  tab = open_page()
  tab.set_reduced_motion(true)
  tab.click("Long")
  if each(false, true) { tab.click("Flip") }
  for _ in 0..3 { ride(tab) }
  touch_the_railing(tab)
  expect hair_across(tab, css("#portrait"), 0) == 0 and hair_across(tab, css("#portrait"), 1) > 0
  (title_top, title_foot, caption, under_caption) = (778.0, 812.0, 868.0, 882.5)
  span = (ink_along(tab, 0, title_foot), ink_along(tab, 1, title_foot))
  (some(before), some(after)) = span else panic("a title is missing")

  // "Before" is the longer title. Its B has an upright stem, where the A of "After" leans.
  expect (before.0 + before.1).abs() < 20 and (after.0 + after.1).abs() < 30
  expect before.1 - before.0 > after.1 - after.0 + 20
  expect ink_along(tab, 0, title_top) is some((start, _)) and (start - before.0).abs() <= 3
  expect ink_along(tab, 1, title_top) is some((start, _)) and start - after.0 >= 9

  // "3 trips down the slide" is over twice as long as "the slide", and only its p has a tail.
  spans = (ink_along(tab, 0, caption), ink_along(tab, 1, caption))
  (some(short), some(long)) = spans else panic("a caption is missing")
  expect (short.0 + short.1).abs() < 20 and (long.0 + long.1).abs() < 20
  expect long.1 - long.0 > 2 * (short.1 - short.0)
  expect ink_along(tab, 0, under_caption) is none
  expect ink_along(tab, 1, under_caption) is some((from, to)) and to - from < 12 and to < 0
}
