// The child, drawn with the middle of the head at the origin.
import browser
import math { pi }
import ../figure { Figure, Mood }
import ../geometry { Point, point }
import ../hair { Hair }
import ../scalp { head_radius }
import ../style { Skin, Style }
import ./pen { Pen, disc, ink, line, outline, oval }
import ./strands { as_seen, paint_hair }

const sweater = "#17a398"
const stripe = "#fff3d6"
const trousers = "#3d4b94"
const shoes = "#ee4f5e"
const sides = [-1.0, 1.0]

// `paths` has the pose of each of the hair's strands.
pub fn paint_child(
  pen: Pen,
  body: Figure,
  mood: Mood,
  style: Style,
  hair: Hair,
  paths: [List<Point>],
) {
  paint_body(pen, body, style.skin)
  paint_head(pen, style.skin)
  paint_face(pen, mood, style.skin)
  as_seen(pen, style, () => paint_hair(pen, hair, paths))
}

fn paint_body(pen: Pen, body: Figure, skin: Skin) {
  for (side, hand, foot) in [
    (1.0, body.right_hand, body.right_foot),
    (-1.0, body.left_hand, body.left_foot),
  ] {
    line(pen, [point(side * 26.0, 236.0), foot], 42.0, trousers)
    oval(pen, foot.x + foot.x.sign() * 8.0, foot.y + 10.0, 32.0, 19.0, shoes)
    line(pen, [point(side * 42.0, 132.0), hand], 32.0, sweater)
    disc(pen, hand.x, hand.y, 19.0, skin.color)
  }

  pen.fill_style = sweater
  pen.begin_path()
  pen.round_rect(-56, 106, 112, 130, [38, 38, 16, 16])
  pen.fill()
  pen.fill_style = stripe
  for y in [160, 194] { pen.fill_rect(-56, y, 112, 15) }
  oval(pen, 0.0, 104.0, 25.0, 20.0, skin.shadow)
}

fn paint_head(pen: Pen, skin: Skin) {
  for side in sides {
    disc(pen, side * 99.0, 16.0, 19.0, skin.color)
    disc(pen, side * 102.0, 16.0, 9.0, skin.shadow)
  }

  disc(pen, 0.0, 0.0, head_radius, skin.color)
  pen.begin_path()
  pen.arc(0, 0, 82, -pi * 0.76, -pi * 0.6)
  outline(pen, 9.0, "rgb(255 255 255 / 0.3)")
}

fn paint_face(pen: Pen, mood: Mood, skin: Skin) {
  for side in sides {
    oval(pen, side * 58.0, 44.0, 16.0, 11.0, "rgb(255 90 110 / 0.28)")
    paint_eye(pen, side * 35.0, mood)
  }

  oval(pen, 0.0, 36.0, 9.0, 6.5, skin.shadow)
  paint_mouth(pen, mood)
}

fn paint_eye(pen: Pen, x: F64, mood: Mood) {
  gaze = if mood == :amazed { -6.0 } else { 0.0 }
  paint_curve(pen, point(x, 10.0 + gaze), 26.0, -0.64, -0.36)
  if mood == :laughing {
    paint_curve(pen, point(x, 20.0), 14.0, -0.9, -0.1)
    return
  }

  oval(pen, x, 12.0, 15.0, 17.0, "white")
  disc(pen, x, 12.0 + gaze, 9.5, ink)
  disc(pen, x + 3.0, 8.5 + gaze, 3.0, "white")
}

fn paint_mouth(pen: Pen, mood: Mood) {
  match mood {
    :smiling => paint_curve(pen, point(0.0, 42.0), 26.0, 0.2, 0.8)
    :amazed => {
      oval(pen, 0.0, 66.0, 12.0, 15.0, ink)
      oval(pen, 0.0, 74.0, 7.0, 5.0, shoes)
    }
    :laughing => {
      pen.begin_path()
      pen.arc(0, 53, 27, 0, pi)
      pen.fill_style = ink
      pen.fill()
      oval(pen, 0.0, 71.0, 13.0, 7.0, shoes)
    }
  }
}

// Part of a circle, between two angles that are given in half turns.
fn paint_curve(pen: Pen, center: Point, radius: F64, from: F64, to: F64) {
  pen.begin_path()
  pen.arc(center.x, center.y, radius, from * pi, to * pi)
  outline(pen, 4.2, ink)
}
