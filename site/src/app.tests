import test_tabs
import ./playing { color_at, is_ginger, open_page, tan_skin }

with test_tabs

test "the head starts bald, and an idea gives it hair that leaves the face clear" {
  tab = open_page()
  expect color_at(tab, 60, -70) == tan_skin
  tab.click("Long")
  expect is_ginger(color_at(tab, 60, -70))
  expect color_at(tab, 0, -20) == tan_skin
}
