// Where the child's body is at each moment of an outing.
import math { pi }
import ./geometry { Point, ease, mix, point }
import ./outing { Outing }
import ./park { ground, ladder_x, on_slide, railing_corner, slide_top }

pub type Mood = smiling | amazed | laughing

// The hips, measured from the head, as the hands and the feet are.
pub const hips = point(0.0, 235.0)

// The child leans by `tilt` about the hips, which are at `at` in the park. `wind` is the breeze
// that moving makes.
pub data Figure {
  at: Point = hips,
  tilt: F64 = 0.0,
  left_hand: Point = point(-96.0, 222.0),
  right_hand: Point = point(96.0, 222.0),
  left_foot: Point = point(-32.0, 325.0),
  right_foot: Point = point(32.0, 325.0),
  wind: F64 = 0.0,
}

Figure is vector

const at_ladder = point(ladder_x, hips.y)
const on_deck = point(ladder_x, hips.y - ground + slide_top.y)

const at_railing = Figure {
  at: hips + point(76.0, 0.0),
  right_hand: railing_corner - point(86.0, 0.0),
}

pub fn figure_of(outing: Outing) -> Figure {
  t = outing.progress()
  eased = ease(t, 0.0, 1.0)
  arc = (t * pi).sin()
  match outing.activity {
    :standing => Figure {}
    :running =>
      striding(Figure { at: hips.mix(at_ladder, eased), tilt: -0.16 * arc, wind: 0.7 * arc }, t)
    :climbing => striding(Figure { at: at_ladder.mix(on_deck, eased) }, t)
    :sitting => between(Figure { at: on_deck }, seated(0.0), eased)
    :sliding => seated(t * t)
    :hopping => raised(between(seated(1.0), Figure {}, t), 90.0 * arc)
    :landing => Figure { wind: 0.45 * (t * 3.0 * pi).sin() * (1.0 - t) }
    :reaching => between(Figure {}, at_railing, eased)
    :sparking => raised(at_railing, 14.0 * arc)
    :settling => between(at_railing, Figure {}, ease(t, 0.6, 1.0))
  }
}

pub fn mood_of(outing: Outing) -> Mood {
  match outing.activity {
    :sliding | :hopping | :settling => :laughing
    :running | :climbing | :sitting | :reaching => :smiling
    :standing | :landing | :sparking => if outing.trips > 0 { :amazed } else { :smiling }
  }
}

fn between(from: Figure, to: Figure, share: F64) -> Figure { from + (to - from) * share }

fn raised(figure: Figure, height: F64) -> Figure {
  Figure { ..figure, at: figure.at - point(0.0, height) }
}

// Six steps, as `t` goes from 0 to 1.
fn striding(figure: Figure, t: F64) -> Figure {
  swing = (t * 6.0 * pi).sin()
  var moving = raised(figure, 20.0 * swing.abs())
  moving.left_foot.y -= max(swing, 0.0) * 50.0
  moving.right_foot.y += min(swing, 0.0) * 50.0
  moving.left_hand.y += min(swing, 0.0) * 70.0
  moving.right_hand.y -= max(swing, 0.0) * 70.0
  moving
}

fn seated(along: F64) -> Figure {
  cheer = mix(200.0, 84.0, ease(along, 0.0, 0.15))
  Figure {
    at: on_slide(along) - point(0.0, 36.0),
    tilt: 0.3 * (along * pi).sin() - 0.12,
    left_hand: point(-140.0, cheer),
    right_hand: point(140.0, cheer),
    left_foot: point(92.0, 244.0),
    right_foot: point(128.0, 236.0),
    wind: -1.1 * along.sqrt(),
  }
}
