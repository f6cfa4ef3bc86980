// Which part of the playground the canvas shows. The standing child's head is at the origin.
import ./charge { lift }
import ./figure { figure_of }
import ./geometry { Point, ease, point }
import ./outing { Outing }

// `span` is how much of the playground fits across the canvas's shorter side.
pub data Camera { center: Point, span: F64 }
Camera is vector

pub const close_up = Camera { center: point(0.0, 50.0), span: 660.0 }

// The camera draws back to follow a trip, and far enough at other times to show the hair standing
// up. `hair_reach` is how far from the middle of the head it could stand.
pub fn Camera.following(outing: Outing, hair_reach: F64) -> Camera {
  headroom = max(hair_reach - 200.0, 0.0) * lift(outing.charge())
  near = Camera {
    center: close_up.center - point(0.0, headroom / 2.0),
    span: close_up.span + headroom,
  }

  rider = figure_of(outing).at
  wide = Camera { center: point(rider.x * 0.62 - 260.0, rider.y * 0.2 - 310.0), span: 1650.0 }
  share = match outing.activity {
    :running => ease(outing.progress(), 0.0, 0.6)
    :climbing | :sitting | :sliding | :hopping => 1.0
    :landing => 1.0 - ease(outing.progress(), 0.0, 1.0)
    :standing | :reaching | :sparking | :settling => 0.0
  }

  near + (wide - near) * share
}

pub fn Camera.scale(self, canvas_size: Point) -> F64 { min(canvas_size.x, canvas_size.y) / @span }

pub fn Camera.to_world(self, pixel: Point, canvas_size: Point) -> Point {
  @center + (pixel - canvas_size / 2.0) / @scale(canvas_size)
}

expect close_up.to_world(point(300.0, 0.0), point(500.0, 330.0)) == point(100.0, -280.0)
