// The static itself: glints in charged hair, and the spark at the railing.
import browser
import math { pi, tau }
import ../charge { Forces, lift }
import ../geometry { Point, point, polar }
import ../park { railing_corner }
import ./pen { Pen, ink, outline, trace_line, write }

const most_glints = 14.0

// Each glint swells and fades at the tip of one strand, and then moves to another.
pub fn paint_glints(pen: Pen, paths: [List<Point>], forces: Forces) {
  if paths.is_empty() { return }
  for glint in 0..(lift(forces.charge) * most_glints).to_int_clamped(0, 99) {
    age = forces.seconds * 1.3 + F64(glint) * 0.37
    path = paths[(glint * 211 + age.floor().to_int_clamped(0, 1_000_000_000) * 97) % paths.size]
    paint_star(pen, path[path.size - 1], 4, 17.0 * (age.floor_mod(1.0) * pi).sin(), 0.3)
  }
}

pub fn paint_zap(pen: Pen, progress: F64) {
  paint_star(pen, railing_corner, 7, 30.0 + 30.0 * progress, 0.4)
  center = railing_corner + point(40.0, -130.0)
  paint_star(pen, center, 11, 92.0 + 16.0 * progress, 0.72)
  write(pen, "ZAP!", center + point(0.0, 16.0), 44, ink)
}

// `waist` is how far out the notches between the points are, as a share of the radius.
fn paint_star(pen: Pen, center: Point, points: Size, radius: F64, waist: F64) {
  corners = List.filled_by(points * 2, i => {
    center + polar(tau * F64(i) / F64(points * 2), if i % 2 == 0 { radius } else { radius * waist })
  })

  pen.begin_path()
  trace_line(pen, corners)
  pen.close_path()
  pen.fill_style = "#fff38a"
  pen.fill()
  outline(pen, radius.sqrt() * 0.45, "#f59e0b")
}
