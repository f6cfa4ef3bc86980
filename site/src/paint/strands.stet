// The hair and its bands, drawn with the middle of the head at the origin.
import browser
import math { tau }
import ../bundle { Band }
import ../clipping { Clipping }
import ../geometry { Bounds, Point, mix }
import ../hair { Hair }
import ../layers { crossings_of, is_undercoat, painting_order, plaits_of }
import ../strand { Strand }
import ../style { Dye, Style }
import ./pen { Pen, disc, ink, line, trace_line }

const band_colors = ["#ffd23f", "#5ee0d0", "#ff7ab0", "#ffffff"]

// Whatever `paint` draws is mirrored if the style is flipped.
pub fn as_seen(pen: Pen, style: Style, paint: fn()) {
  pen.save()
  if style.is_flipped { pen.scale(-1, 1) }
  paint()
  pen.restore()
}

pub fn paint_hair(pen: Pen, hair: Hair, paths: [List<Point>]) {
  for i in painting_order(hair) { paint_strand(pen, hair.strands[i], paths[i]) }
  for number in 0..hair.bundles.size { paint_crossings(pen, hair, number) }
  paint_bands(pen, hair)
}

// Paints the tails and plaits again as they lie at rest, but only within `radius` of these places.
pub fn repaint_tails(pen: Pen, hair: Hair, places: [Point], radius: F64) {
  area = Bounds(places).widened(radius * 2.0)
  is_near = hair.strands.map(strand => {
    strand.bundle is some(number)
      and Bounds(strand.path[hair.bundles[number].top.step..]).overlaps(area)
  })

  if not is_near.has(true) { return }
  pen.save()
  pen.begin_path()
  for at in places {
    pen.move_to(at.x + radius, at.y)
    pen.arc(at.x, at.y, radius, 0, tau)
  }

  pen.clip()
  for i in painting_order(hair) {
    strand = hair.strands[i]
    if is_near[i] and strand.bundle is some(number) {
      paint_strand(pen, strand, strand.path, from: hair.bundles[number].top.step)
    }
  }

  for number in 0..hair.bundles.size { paint_crossings(pen, hair, number) }
  pen.restore()
}

pub fn paint_bands(pen: Pen, hair: Hair) {
  for number, bundle in hair.bundles {
    color = band_colors[number % band_colors.size]
    paint_band(pen, bundle.top, color)
    paint_band(pen, bundle.end, color)
  }
}

pub fn paint_clippings(pen: Pen, clippings: [Clipping]) {
  pen.save()
  for clipping in clippings {
    pen.global_alpha = clipping.opacity()
    line(
      pen,
      clipping.fallen(),
      1.8,
      dye_color(clipping.dye, mix(-20.0, 13.0, clipping.quirks.shade)),
    )
  }

  pen.restore()
}

// It's painted from its point number `from` to its tip.
fn paint_strand(pen: Pen, strand: Strand, path: [Point], from: Size = 0) {
  if is_undercoat(strand) {
    color = dye_color(strand.dye, mix(-12.0, 2.0, strand.quirks.shade))
    middle = max(path.size / 2, from)
    line(pen, path[from..=middle], 5.0, color)
    line(pen, path[middle..], 2.8, color)
  } else {
    line(pen, path[from..], 1.8, dye_color(strand.dye, mix(-20.0, 13.0, strand.quirks.shade)))
  }
}

// A whole strand can't be painted both over and under another. So wherever a plait is on top, some
// of its strands are painted again, on a shadow.
fn paint_crossings(pen: Pen, hair: Hair, number: Size) {
  braid = hair.bundles[number]
  if braid.tie.kind != :braid { return }
  plaits = plaits_of(hair, number)
  for crossing in crossings_of(braid) {
    plait = plaits[crossing.plait]
    paint_shadow(pen, crossing.middle, F64(braid.top.radius) * 1.5, plait.shadow)
    for i in plait.strands {
      paint_strand(pen, hair.strands[i], hair.strands[i].path[crossing.from..=crossing.to])
    }
  }
}

fn paint_shadow(pen: Pen, path: [Point], width: F64, dye: Dye) {
  pen.begin_path()
  trace_line(pen, path)
  pen.line_cap = :butt
  pen.line_width = width
  pen.stroke_style = dye_color(dye, -20.0)
  pen.stroke()
}

// A band is seen from the side, lying across its hair, with a bead at each end.
fn paint_band(pen: Pen, band: Band, color: Str) {
  center = band.center.to_point()
  across = band.direction.perpendicular() * (F64(band.radius) + 1.0)
  ends = [center - across, center + across]
  line(pen, ends, 14.0, ink)
  line(pen, ends, 10.0, color)
  for at in ends {
    disc(pen, at.x, at.y, 9.0, ink)
    disc(pen, at.x, at.y, 7.0, color)
    disc(pen, at.x - 2.0, at.y - 2.5, 2.0, "white")
  }
}

fn dye_color(dye: Dye, lighter: F64) -> Text {
  "hsl({dye.hue} {dye.saturation}% {(F64(dye.lightness) + lighter).to_int_clamped(0, 100)}%)"
}
