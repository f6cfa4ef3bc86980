// The few shapes that the pictures are made of.
import browser
import math { tau }
import ../geometry { Point }

pub type Pen = CanvasRenderingContext2D

pub const ink = "#3b2a45"
const font_family = `ui-rounded, "Nunito", "Trebuchet MS", system-ui, sans-serif`

// Any value but the browser's own would do, since no line is mitered.
const telltale_miter_limit = 11.0

// Returns true once each time that the canvas is empty and ready to be painted: when it's new, and
// when the browser has reset its graphics. Stet has no `contextrestored` event for a canvas, and a
// hidden tab could miss the loss itself, so this goes by the pen's settings being reset too.
pub fn notice_wipe(pen: Pen) -> Bool {
  if pen.miter_limit == telltale_miter_limit { return false }

  // Some browsers can't be asked.
  is_lost = pen.is_context_lost() catch _ { false }
  if not is_lost { pen.miter_limit = telltale_miter_limit }
  not is_lost
}

pub fn oval(pen: Pen, x: F64, y: F64, radius_x: F64, radius_y: F64, color: Str) {
  pen.fill_style = color
  pen.begin_path()
  pen.ellipse(x, y, radius_x, radius_y, 0, 0, tau)
  pen.fill()
}

pub fn disc(pen: Pen, x: F64, y: F64, radius: F64, color: Str) {
  oval(pen, x, y, radius, radius, color)
}

// Adds a line to the pen's current path.
pub fn trace_line(pen: Pen, path: [Point]) {
  for i, at in path {
    if i == 0 { pen.move_to(at.x, at.y) } else { pen.line_to(at.x, at.y) }
  }
}

// Strokes the pen's current path.
pub fn outline(pen: Pen, width: F64, color: Str) {
  pen.line_cap = :round
  pen.line_join = :round
  pen.line_width = width
  pen.stroke_style = color
  pen.stroke()
}

pub fn line(pen: Pen, path: [Point], width: F64, color: Str) {
  pen.begin_path()
  trace_line(pen, path)
  outline(pen, width, color)
}

// Writes bold text, centered on a point of its baseline.
pub fn write(pen: Pen, text: Str, at: Point, size: Int, color: Str) {
  pen.font = "800 {size}px {font_family}"
  pen.text_align = :center
  pen.fill_style = color
  pen.fill_text(text, at.x, at.y)
}
