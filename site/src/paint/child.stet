// The child, drawn with the middle of the head at the origin.
import browser
import math { pi }
import ../geometry { point }
import ../scalp { head_radius }
import ../style { Skin }
import ./pen { Pen, disc, ink, line, outline, oval }

const jumper = "#17a398"
const stripe = "#fff3d6"
const trousers = "#3d4b94"
const shoes = "#ee4f5e"
const sides = [-1.0, 1.0]

pub fn paint_body(pen: Pen, skin: Skin) {
  for side in sides {
    foot = point(side * 32.0, 325.0)
    line(pen, [point(side * 26.0, 230.0), foot], 42.0, trousers)
    oval(pen, foot.x + side * 8.0, foot.y + 12.0, 32.0, 17.0, shoes)
    hand = point(side * 96.0, 222.0)
    line(pen, [point(side * 42.0, 132.0), hand], 32.0, jumper)
    disc(pen, hand.x, hand.y, 19.0, skin.color)
  }

  pen.fill_style = jumper
  pen.begin_path()
  pen.round_rect(-56, 106, 112, 138, [38, 38, 16, 16])
  pen.fill()
  pen.fill_style = stripe
  for y in [164, 198] { pen.fill_rect(-56, y, 112, 15) }
  oval(pen, 0.0, 104.0, 25.0, 20.0, skin.shadow)
}

pub fn paint_head(pen: Pen, skin: Skin) {
  for side in sides {
    disc(pen, side * 99.0, 16.0, 19.0, skin.color)
    disc(pen, side * 102.0, 16.0, 9.0, skin.shadow)
  }

  disc(pen, 0.0, 0.0, head_radius, skin.color)
  pen.begin_path()
  pen.arc(0, 0, 82, -pi * 0.76, -pi * 0.6)
  outline(pen, 9.0, "rgb(255 255 255 / 0.3)")
  paint_face(pen, skin)
}

fn paint_face(pen: Pen, skin: Skin) {
  for side in sides {
    oval(pen, side * 58.0, 44.0, 16.0, 11.0, "rgb(255 90 110 / 0.28)")
    paint_eye(pen, side * 35.0)
  }

  oval(pen, 0.0, 36.0, 9.0, 6.5, skin.shadow)
  pen.begin_path()
  pen.arc(0, 42, 26, pi * 0.2, pi * 0.8)
  outline(pen, 4.5, ink)
}

fn paint_eye(pen: Pen, x: F64) {
  oval(pen, x, 12.0, 15.0, 17.0, "white")
  disc(pen, x, 12.0, 9.5, ink)
  disc(pen, x + 3.0, 8.5, 3.0, "white")
  pen.begin_path()
  pen.arc(x, 10, 26, -pi * 0.64, -pi * 0.36)
  outline(pen, 4.0, ink)
}
