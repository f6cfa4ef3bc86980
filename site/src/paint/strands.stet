// The hair, drawn with the middle of the head at the origin.
import browser
import ../hair { Hair }
import ../style { Dye }
import ./pen { Pen, outline, trace_line }

// Strands are painted in layers, from wide and dark to fine and light, which gives the hair depth.
table Layer | width: F64 | lighter: Int {
  deep      | 6.0        | -11
  low       | 4.0        | -5
  middle    | 2.6        | 0
  high      | 1.7        | 6
  shine     | 1.0        | 14
}

fn layer_of(shade: F64) -> Layer { Layer.all[(shade * 5.0).floor().to_int_clamped(0, 4)] }

pub fn paint_hair(pen: Pen, hair: Hair) {
  for layer in Layer.all {
    for strand in hair.strands {
      if layer_of(strand.quirks.shade) != layer { continue }
      pen.begin_path()
      trace_line(pen, strand.path)
      outline(pen, layer.width, dye_color(strand.dye, lighter: layer.lighter))
    }
  }
}

pub fn dye_color(dye: Dye, lighter: Int = 0) -> Text {
  "hsl({dye.hue} {dye.saturation}% {dye.lightness + lighter}%)"
}
