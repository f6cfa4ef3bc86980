import test_tabs { TestColor }
import ./playing { color_at, is_ginger, open_page, tan_skin }

with test_tabs

test "the head starts bald, and an idea gives it hair that leaves the face clear" {
  tab = open_page()

  // A bald scalp is the skin's color, with 22% white over it.
  expect color_at(tab, 50, -60) == TestColor { r: 227, g: 181, b: 143, a: 255 }
  tab.click("Long")
  expect is_ginger(color_at(tab, 50, -60))
  expect color_at(tab, 0, -20) == tan_skin
}

test "the child stands between the slide and the railing" {
  tab = open_page()
  expect color_at(tab, -260, 280) == TestColor { r: 255, g: 210, b: 63, a: 255 }
  expect color_at(tab, 280, 165) == TestColor { r: 242, g: 246, b: 251, a: 255 }
}
