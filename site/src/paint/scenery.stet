// The playground behind the child.
import browser
import ../geometry { Point, point }
import ../park { ground, ladder_x, on_slide, railing_corner, slide_top }
import ./pen { Pen, disc, line, oval, trace_line }

// The sky and the grass reach this far, which is beyond any camera's view.
const far = 9000.0
const horizon = 270.0

const clouds = [
  (-330.0, -170.0), (340.0, -110.0), (-760.0, -560.0), (620.0, -520.0), (-1150.0, -1050.0),
  (-2150.0, -640.0),
]

const trees = [(-2300.0, 1.5), (-1950.0, 1.0), (-850.0, 0.9), (470.0, 0.8), (900.0, 1.3)]
const frame_blue = "#3f86d8"

pub fn paint_scenery(pen: Pen) {
  paint_sky(pen)
  for i in -5..=3 {
    oval(pen, F64(i) * 760.0 + 420.0, horizon + 30.0, 520.0, 170.0, "#b5e3a8")
  }

  for (x, size) in trees { paint_tree(pen, x, size) }
  pen.fill_style = "#8fd177"
  pen.fill_rect(-far, horizon, far * 2.0, far)
  line(pen, [point(-1800.0, ground + 22.0), point(760.0, ground + 22.0)], 130.0, "#f6dfae")
  paint_tower(pen)
  paint_slide(pen)
  paint_railing(pen)
}

fn paint_sky(pen: Pen) {
  sky = pen.create_linear_gradient(0, -900, 0, horizon)
  sky.add_color_stop(0, "#8fd0f7")
  sky.add_color_stop(1, "#e2f5fb")
  pen.fill_style = sky
  pen.fill_rect(-far, -far, far * 2.0, far * 2.0)
  for (x, y) in clouds {
    line(pen, [point(x - 62.0, y), point(x + 66.0, y)], 44.0, "white")
    disc(pen, x - 20.0, y - 20.0, 40.0, "white")
    disc(pen, x + 30.0, y - 12.0, 30.0, "white")
  }
}

fn paint_tree(pen: Pen, x: F64, size: F64) {
  crown = horizon - 250.0 * size
  line(pen, [point(x, horizon), point(x, crown)], 30.0 * size, "#b99a7c")
  disc(pen, x - 62.0 * size, crown + 30.0 * size, 72.0 * size, "#7cc68a")
  disc(pen, x + 62.0 * size, crown + 30.0 * size, 72.0 * size, "#7cc68a")
  disc(pen, x, crown - 24.0 * size, 92.0 * size, "#8bd196")
}

fn paint_tower(pen: Pen) {
  (left, right) = (ladder_x - 130.0, ladder_x + 130.0)
  deck = slide_top.y + 16.0
  eaves = deck - 560.0
  for rung in 1..7 {
    y = deck + F64(rung) * 96.0
    line(pen, [point(left, y), point(right, y)], 20.0, "#ffd23f")
  }

  for x in [left, right] {
    line(pen, [point(x, ground), point(x, eaves)], 28.0, frame_blue)
  }

  line(pen, [point(left - 20.0, deck), point(slide_top.x, deck)], 36.0, "#2f6cb8")
  pen.begin_path()
  trace_line(pen, [
    point(left - 70.0, eaves),
    point(ladder_x, eaves - 170.0),
    point(right + 70.0, eaves),
  ])
  pen.fill_style = "#ee4f5e"
  pen.fill()
}

fn paint_slide(pen: Pen) {
  for along in [0.4, 0.7, 0.95] {
    top = on_slide(along)
    line(pen, [top, point(top.x, ground)], 22.0, frame_blue)
  }

  line(pen, slide_edge(-20.0), 50.0, "#f5a623")
  line(pen, slide_edge(12.0), 46.0, "#ffd23f")
  line(pen, slide_edge(2.0), 7.0, "#fff0ab")
}

fn slide_edge(drop: F64) -> List<Point> {
  List.filled_by(41, i => on_slide(F64(i) / 40.0) + point(0.0, drop))
}

fn paint_railing(pen: Pen) {
  (left, top) = (railing_corner.x, railing_corner.y)
  right = left + 420.0
  for post in 1..6 {
    x = left + F64(post) * 70.0
    paint_pipe(pen, [point(x, top), point(x, ground)], 11.0)
  }

  paint_pipe(
    pen,
    [point(left, ground), railing_corner, point(right, top), point(right, ground)],
    20.0,
  )
}

fn paint_pipe(pen: Pen, path: [Point], width: F64) {
  line(pen, path, width, "#7d8ca3")
  line(pen, path, width * 0.62, "#b9c5d6")
  line(pen, path, width * 0.2, "#f2f6fb")
}
