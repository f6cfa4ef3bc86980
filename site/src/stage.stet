// The canvas that shows the child, and the loop that keeps it painted.
import browser
import ./camera { close_up }
import ./geometry { Point, point }
import ./paint/child { paint_body, paint_head }
import ./paint/pen { Pen }
import ./paint/strands { paint_hair }
import ./salon

pub view Stage() {
  <canvas
    id="stage"
    role="img"
    aria-label="A child in a playground"
    on.mount={await animate(element)}
  ></canvas>
}

fn animate(canvas: HTMLCanvasElement) {
  pen = canvas.get_context("2d") else return
  loop {
    paint(pen, fit_to_screen(canvas))
    _ = await Window.next_frame()
  }
}

// Gives the canvas a pixel for each of the screen's, up to a limit, and returns its size.
fn fit_to_screen(canvas: HTMLCanvasElement) -> Point {
  density = min(window.device_pixel_ratio, 2.0)
  size =
    (point(F64(canvas.client_width), F64(canvas.client_height)) * density).map(side => side.round())
  if F64(canvas.width) != size.x { canvas.width = size.x }
  if F64(canvas.height) != size.y { canvas.height = size.y }
  size
}

fn paint(pen: Pen, size: Point) {
  pen.clear_rect(0, 0, size.x, size.y)
  pen.save()
  pen.translate(size.x / 2.0, size.y / 2.0)
  pen.scale(close_up.scale(size), close_up.scale(size))
  pen.translate(-close_up.center.x, -close_up.center.y)
  paint_body(pen, salon.current.skin)
  paint_head(pen, salon.current.skin)
  paint_hair(pen, salon.grown)
  pen.restore()
}
