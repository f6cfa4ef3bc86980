// The hair, drawn with the middle of the head at the origin.
import browser
import ../geometry { mix }
import ../hair { Hair }
import ../style { Dye }
import ./pen { Pen, outline, trace_line }

// The darkest strands are painted first and widest, so that the scalp doesn't show through the
// rest.
const undercoat = 0.3

pub fn paint_hair(pen: Pen, hair: Hair) {
  for is_under in [true, false] {
    for strand in hair.strands {
      shade = strand.quirks.shade
      if (shade < undercoat) != is_under { continue }
      pen.begin_path()
      trace_line(pen, strand.path)
      lighter = if is_under { mix(-12.0, 2.0, shade) } else { mix(-20.0, 13.0, shade) }
      outline(
        pen,
        if is_under { 5.5 } else { 1.8 },
        dye_color(strand.dye, lighter: lighter.to_int_clamped(-20, 20)),
      )
    }
  }
}

pub fn dye_color(dye: Dye, lighter: Int = 0) -> Text {
  "hsl({dye.hue} {dye.saturation}% {dye.lightness + lighter}%)"
}
