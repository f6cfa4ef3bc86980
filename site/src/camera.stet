// Which part of the playground the canvas shows. The standing child's head is at the origin.
import ./geometry { Point, point }

// `span` is how much of the playground fits across the canvas's shorter side.
pub data Camera { center: Point, span: F64 }

pub const close_up = Camera { center: point(0.0, 50.0), span: 660.0 }

pub fn Camera.scale(self, canvas_size: Point) -> F64 { min(canvas_size.x, canvas_size.y) / @span }

pub fn Camera.to_world(self, pixel: Point, canvas_size: Point) -> Point {
  @center + (pixel - canvas_size / 2.0) / @scale(canvas_size)
}

expect close_up.to_world(point(300.0, 0.0), point(500.0, 330.0)) == point(100.0, -280.0)
