// Steps and questions that the page tests share. Places are measured from the middle of the head.
import test_tabs { BrowserTab, TestColor, css, open_tab, wait }

pub const tan_skin = TestColor { r: 219, g: 160, b: 112, a: 255 }

pub fn open_page() -> BrowserTab {
  tab = open_tab("/")
  tab.set_frame_rate(10)
  tab
}

// Where a place is on the canvas, while the hair is at rest.
pub fn pixel(tab: BrowserTab, x: Int, y: Int) -> (F64, F64) {
  box = tab.bounding_box(css("#stage"))
  scale = min(box.width, box.height) / 660.0
  (box.width / 2.0 + F64(x) * scale, box.height / 2.0 + F64(y - 50) * scale)
}

pub fn color_at(tab: BrowserTab, x: Int, y: Int) -> TestColor {
  wait(100ms)
  (left, top) = pixel(tab, x, y)
  tab.color_at(css("#stage"), left, top)
}

pub fn is_ginger(color: TestColor) -> Bool {
  color.r > 170 and color.r - color.g > 80 and color.g > color.b
}
