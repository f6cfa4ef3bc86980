// Where things are in the playground. The standing child's head is at the origin.
import ./geometry { Point, ease, mix, point }

pub const ground = 350.0
pub const ladder_x = -1540.0
pub const slide_top = point(-1380.0, -330.0)
pub const slide_foot = point(-225.0, 262.0)

// The top of the railing's near end.
pub const railing_corner = point(240.0, 165.0)

// The surface of the slide, from 0 at its top to 1 at its foot.
pub fn on_slide(along: F64) -> Point {
  point(
    mix(slide_top.x, slide_foot.x, along),
    mix(slide_top.y, slide_foot.y, ease(along, 0.0, 1.0)),
  )
}

pub fn is_on_slide(at: Point) -> Bool {
  along = (at.x - slide_top.x) / (slide_foot.x - slide_top.x)
  0.0 <= along <= 1.0 and (at.y - on_slide(along).y).abs() < 60.0
}

pub fn is_on_railing(at: Point) -> Bool {
  at.x > railing_corner.x - 20.0 and railing_corner.y - 20.0 < at.y < ground
}

expect is_on_slide(point(-300.0, 250.0)) and not is_on_slide(point(-300.0, 100.0))
expect is_on_railing(point(300.0, 200.0)) and not is_on_railing(point(100.0, 200.0))
