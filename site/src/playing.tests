// Steps and questions that the page tests share. Places are measured from the middle of the head.
import json
import test_tabs { BrowserTab, TestColor, css, open_tab, wait }
import ./geometry { Point, point }
import ./hair { Hair }
import ./portrait { Portrait, frame_round }
import ./samples { blue_streak, left_lock, line_of, right_lock }
import ./style { Dye, Lock, Style }

pub const left_stroke = stroke_of(left_lock)
pub const right_stroke = stroke_of(right_lock)
pub const streak_stroke = stroke_of(blue_streak)

pub const white = TestColor { r: 255, g: 255, b: 255, a: 255 }
pub const yellow_band = TestColor { r: 255, g: 210, b: 63, a: 255 }
pub const tan_skin = TestColor { r: 219, g: 160, b: 112, a: 255 }

fn stroke_of(lock: Lock) -> List<(Int, Int)> { lock.spots.map(spot => (spot.x, spot.y)) }

pub fn open_page() -> BrowserTab {
  tab = open_tab("/")
  tab.set_frame_rate(4)
  tab
}

// Opens the page with this style on the stage, and a portrait of it in the gallery.
pub fn open_with(style: Style) -> BrowserTab {
  tab = open_page()
  tab.store(:local, "style", json.encode(style))
  tab.store(
    :local,
    "portraits",
    `{"portraits":[` + json.encode(Portrait { style, trips: 1 }) + "]}",
  )
  tab.reload()
  wait(250ms)
  tab
}

pub fn saved_style(tab: BrowserTab) -> Style {
  json.decode<Style>(tab.stored(:local, "style") else panic("nothing is saved"))
}

// Where places are on the canvas, while the hair is at rest.
fn pixels(tab: BrowserTab, places: [Point]) -> List<(F64, F64)> {
  box = tab.bounding_box(css("#stage"))
  scale = min(box.width, box.height) / 660.0
  places.map(at => (box.width / 2.0 + at.x * scale, box.height / 2.0 + (at.y - 50.0) * scale))
}

pub fn pixel(tab: BrowserTab, x: Int, y: Int) -> (F64, F64) { pixels(tab, line_of([(x, y)]))[0] }

// The colors at these places on the stage, as it was last painted.
pub fn on_stage(tab: BrowserTab, places: [Point]) -> List<TestColor> {
  pixels(tab, places).map(((left, top)) => tab.color_at(css("#stage"), left, top))
}

// The color at one place, once the next frame has been painted.
pub fn color_at(tab: BrowserTab, x: Int, y: Int) -> TestColor {
  wait(250ms)
  on_stage(tab, line_of([(x, y)]))[0]
}

// Places that are 4 apart, going outward from (x, y) on the left (-1) or the right (1).
pub fn row_from(x: Int, y: Int, side: Int, count: Size) -> List<Point> {
  line_of(List.filled_by(count, i => (side * (x + i * 4), y)))
}

// Whether cut ends are falling below one side of Long.
pub fn has_falling_ends(tab: BrowserTab, side: Int) -> Bool {
  on_stage(tab, row_from(115, 290, side, 12)).any(is_ginger)
}

// The colors at these places in the left print of the portrait that's open.
pub fn in_before_print(tab: BrowserTab, shown: Portrait, places: [Point]) -> List<TestColor> {
  in_print(tab, shown, 0, places)
}

pub fn in_print(tab: BrowserTab, shown: Portrait, print: Int, places: [Point]) -> List<TestColor> {
  middle = point(385.0 + F64(print) * 730.0, 385.0)
  hair = Hair.grow(shown.style)
  var camera = frame_round(shown.prints().flat_map(it => hair.pose(it.forces)))
  if shown.style.is_flipped { camera.center.x = -camera.center.x }
  scale = tab.bounding_box(css("#portrait")).width / 1500.0
  places.map(at => {
    place = (middle + (at - camera.center) * (690.0 / camera.span)) * scale
    tab.color_at(css("#portrait"), place.x, place.y)
  })
}

pub fn is_ginger(color: TestColor) -> Bool {
  color.r > 170 and color.r - color.g > 80 and color.g > color.b
}

pub fn is_pink(color: TestColor) -> Bool { color.r > color.b > color.g + 30 }
pub fn is_blue(color: TestColor) -> Bool { color.b > color.r + 110 }

// Which of the five colors of Spikes this is, if any.
pub fn dye_of(color: TestColor) -> Dye? {
  if is_pink(color) { return Dye.pink }
  if is_blue(color) { return Dye.blue }
  if is_ginger(color) { return Dye.ginger }
  if color.g > color.b + 15 and color.b > color.r + 40 { return Dye.green }
  if color.r > color.g > color.b + 40 { Dye.blond } else { none }
}

pub fn tally(tab: BrowserTab) -> List<Text> { tab.texts(css(".tally li")) }

pub fn move_to(tab: BrowserTab, x: Int, y: Int) {
  (left, top) = pixel(tab, x, y)
  tab.point_at(css("#stage"), left, top)
}

// Drags through these places, and doesn't let go.
pub fn start_drawing(tab: BrowserTab, places: [(Int, Int)]) {
  for i, (x, y) in places {
    move_to(tab, x, y)
    if i == 0 { tab.pointer_down() }
  }
}

pub fn draw(tab: BrowserTab, places: [(Int, Int)]) {
  start_drawing(tab, places)
  tab.pointer_up()
}

pub fn ride(tab: BrowserTab) {
  tab.click("Go down the slide")
  wait(5500ms)
}

pub fn touch_the_railing(tab: BrowserTab) {
  tab.click("Touch the railing")
  wait(3s)
}
