// Steps and questions that the page tests share. Places are measured from the middle of the head.
import json
import test_tabs { BrowserTab, TestColor, css, open_tab, wait }
import ./geometry { Point, point }
import ./hair { Hair }
import ./portrait { Portrait, frame_round }
import ./style { Style }

pub const left_stroke = [(-4, -95), (-70, -85), (-112, -20), (-120, 180)]
pub const right_stroke = [(4, -95), (70, -85), (112, -20), (120, 180)]
pub const yellow_band = TestColor { r: 255, g: 210, b: 63, a: 255 }
pub const tan_skin = TestColor { r: 219, g: 160, b: 112, a: 255 }

pub fn open_page() -> BrowserTab {
  tab = open_tab("/")
  tab.set_frame_rate(4)
  tab
}

// Opens the page with this style on the stage, and a portrait of it in the gallery.
pub fn open_with(style: Style) -> BrowserTab {
  tab = open_page()
  tab.store(:local, "style", json.encode(style))
  tab.store(
    :local,
    "portraits",
    `{"portraits":[` + json.encode(Portrait { style, trips: 1 }) + "]}",
  )
  tab.reload()
  wait(250ms)
  tab
}

pub fn saved_style(tab: BrowserTab) -> Style {
  json.decode<Style>(tab.stored(:local, "style") else panic("nothing is saved"))
}

// Where a place is on the canvas, while the hair is at rest.
pub fn pixel(tab: BrowserTab, x: Int, y: Int) -> (F64, F64) {
  box = tab.bounding_box(css("#stage"))
  scale = min(box.width, box.height) / 660.0
  (box.width / 2.0 + F64(x) * scale, box.height / 2.0 + F64(y - 50) * scale)
}

pub fn color_at(tab: BrowserTab, x: Int, y: Int) -> TestColor {
  wait(250ms)
  (left, top) = pixel(tab, x, y)
  tab.color_at(css("#stage"), left, top)
}

// The colors at these places in the left print of the portrait that's open.
pub fn in_before_print(tab: BrowserTab, shown: Portrait, places: [Point]) -> List<TestColor> {
  in_print(tab, shown, 0, places)
}

pub fn in_print(tab: BrowserTab, shown: Portrait, print: Int, places: [Point]) -> List<TestColor> {
  middle = point(385.0 + F64(print) * 730.0, 385.0)
  hair = Hair.grow(shown.style)
  var camera = frame_round(shown.prints().flat_map(it => hair.pose(it.forces)))
  if shown.style.is_flipped { camera.center.x = -camera.center.x }
  scale = tab.bounding_box(css("#portrait")).width / 1500.0
  places.map(at => {
    place = (middle + (at - camera.center) * (690.0 / camera.span)) * scale
    tab.color_at(css("#portrait"), place.x, place.y)
  })
}

pub fn is_ginger(color: TestColor) -> Bool {
  color.r > 170 and color.r - color.g > 80 and color.g > color.b
}

pub fn is_pink(color: TestColor) -> Bool { color.r > color.b > color.g + 30 }
pub fn is_blue(color: TestColor) -> Bool { color.b > color.r + 110 }

pub fn tally(tab: BrowserTab) -> List<Text> { tab.texts(css(".tally li")) }

pub fn move_to(tab: BrowserTab, x: Int, y: Int) {
  (left, top) = pixel(tab, x, y)
  tab.point_at(css("#stage"), left, top)
}

pub fn draw(tab: BrowserTab, places: [(Int, Int)]) {
  for i, place in places {
    move_to(tab, place.0, place.1)
    if i == 0 { tab.pointer_down() }
  }

  tab.pointer_up()
}

pub fn ride(tab: BrowserTab) {
  tab.click("Go down the slide")
  wait(5500ms)
}

pub fn touch_the_railing(tab: BrowserTab) {
  tab.click("Touch the railing")
  wait(3s)
}
