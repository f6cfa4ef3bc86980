// A portrait, as two prints side by side: before the slide, and after it.
import browser
import math { tau }
import ../camera { Camera }
import ../figure { Figure }
import ../geometry { point, polar }
import ../hair { Hair }
import ../portrait { Portrait, Print, frame_round }
import ../style { Style }
import ./child { paint_child }
import ./frame { look_through }
import ./pen { Pen, ink, trace_line, write }
import ./sparks { paint_glints }
import ./strands { as_seen }

pub const photo_width = 1500.0
pub const photo_height = 930.0

const margin = 40.0
const print_size = 690.0

pub fn paint_photo(pen: Pen, portrait: Portrait) {
  // The first print goes on the left and the second on the right, with no words but their own.
  claim before paint_print(_, print, left, _, hair, _) {
    identical(hair, Hair.grow(portrait.style))
      and ((left == 40.0 and identical(print, portrait.prints()[0]))
        or (left == 770.0 and identical(print, portrait.prints()[1])))
  }

  // Both are flipped if the portrait's style is.
  claim before paint_print(_, _, _, _, _, style) { style == portrait.style }
  claim never uses write except [paint_print]

  hair = Hair.grow(portrait.style)
  prints = portrait.prints()

  // Both prints share a camera, so that the head is the same size in each.
  frame = frame_round(prints.flat_map(print => hair.pose(print.forces)))
  camera = Camera { ..frame, center: portrait.style.reflect(frame.center) }
  pen.fill_style = "white"
  pen.fill_rect(0, 0, photo_width, photo_height)
  for i, print in prints {
    paint_print(pen, print, margin + F64(i) * (print_size + margin), camera, hair, portrait.style)
  }
}

fn paint_print(pen: Pen, print: Print, left: F64, camera: Camera, hair: Hair, style: Style) {
  // The words are this print's title and caption, and the hair has this print's static.
  claim before write(_, words, _, _, _) { words == print.title or words == print.caption }
  claim write(text: print.title) called and write(text: print.caption) called
  claim before paint_child(_, _, _, _, _, paths) { identical(paths, hair.pose(print.forces)) }
  claim before paint_child(_, _, _, painted, _, _) { painted == style }

  pen.save()
  pen.translate(left, margin)
  write(pen, print.title, point(print_size / 2.0, print_size + 88.0), 68, ink)
  write(pen, print.caption, point(print_size / 2.0, print_size + 148.0), 38, "#6b5a73")
  paint_backdrop(pen, print.backdrop)
  paint_sitter(pen, print, camera, hair, style)
  pen.restore()
}

// This also clips whatever is painted next to the print.
fn paint_backdrop(pen: Pen, color: Str) {
  pen.begin_path()
  pen.round_rect(0, 0, print_size, print_size, 24)
  pen.fill_style = color
  pen.fill()
  pen.clip()
  center = point(print_size, print_size) / 2.0
  pen.begin_path()
  for ray in 0..14 {
    (from, to) = (tau * F64(ray) / 14.0, tau * (F64(ray) + 0.5) / 14.0)
    trace_line(pen, [center, center + polar(from, print_size), center + polar(to, print_size)])
  }

  pen.fill_style = "rgb(255 255 255 / 0.35)"
  pen.fill()
}

fn paint_sitter(pen: Pen, print: Print, camera: Camera, hair: Hair, style: Style) {
  paths = hair.pose(print.forces)
  look_through(pen, camera, point(print_size, print_size))
  paint_child(pen, Figure {}, print.mood, style, hair, paths)
  as_seen(pen, style, () => paint_glints(pen, paths, print.forces))
}
