// The marks that help with styling: where to draw, the guides so far, and the partings.
import browser
import ../geometry { Point, point, polar, smooth }
import ../guide { dotted_line }
import ../hair { Hair }
import ../scalp { ear_bearing, hairline, head_radius }
import ../scene { Scene }
import ../style { Style }
import ./pen { Pen, disc, ink, line, trace_line }
import ./strands { as_seen, paint_bands, repaint_tails }

pub fn paint_marks(pen: Pen, scene: Scene, hair: Hair) {
  if hair.guides.is_empty() { paint_invitation(pen) }
  as_seen(pen, scene.style, () => mark_hair(pen, scene.style, hair))
  line(pen, scene.stroke, 7.0, ink)
  line(pen, scene.stroke, 4.0, "white")
}

fn mark_hair(pen: Pen, style: Style, hair: Hair) {
  for at in hair.parting { disc(pen, at.x, at.y, 2.8, style.skin.color) }

  // A tail, a plait or a band may lie across a parting, and belongs on top of it.
  repaint_tails(pen, hair, hair.parting, 5.0)
  paint_bands(pen, hair)
  for lock in style.locks {
    paint_guide(pen, dotted_line(lock), 1.6, "rgb(255 255 255 / 0.7)")
  }
}

fn paint_guide(pen: Pen, path: [Point], width: F64, color: Str) {
  pen.set_line_dash([width * 2.0, width * 3.5])
  line(pen, path, width, color)
  pen.set_line_dash(List<F64>())
  disc(pen, path[0].x, path[0].y, width * 1.8, color)
}

// On a bald head, the scalp is lit up, and two arrows suggest the first locks.
fn paint_invitation(pen: Pen) {
  bearings = List.filled_by(31, i => ear_bearing * (F64(i) / 15.0 - 1.0))
  pen.begin_path()
  trace_line(
    pen,
    bearings.map(angle => polar(angle, head_radius))
      + bearings.map(angle => polar(-angle, hairline(angle))),
  )
  pen.fill_style = "rgb(255 255 255 / 0.22)"
  pen.fill()
  for side in [-1.0, 1.0] {
    tip = point(side * 140.0, 120.0)
    curve = [point(side * 12.0, -88.0), point(side * 90.0, -92.0), point(side * 140.0, -10.0), tip]
    paint_guide(pen, smooth(smooth(smooth(curve))), 3.2, ink)
    line(pen, [tip + point(-11.0, -12.0), tip, tip + point(11.0, -12.0)], 3.2, ink)
  }
}
