import random
import test_tabs { TestColor }
import ./geometry { Point, distance_to, point, resample }
import ./guide { dotted_line }
import ./hair { Hair }
import ./ideas { Idea }
import ./playing {
  dye_of, in_before_print, is_blue, is_pink, on_stage, open_with, tan_skin, yellow_band,
}
import ./portrait { Portrait }
import ./samples { blue_streak, long, pigtails, scribbles, spike, top_band_step, with_tie }
import ./style { Dye, Lock, Spot, Style, Tie, TieKind }

fn parted(tie: Tie) -> Style {
  locks = [
    Lock.through([(-4, -95), (-70, -85), (-112, -20), (-120, 220)], dye: :pink),
    Lock.through([(4, -95), (70, -85), (112, -20), (120, 220)], dye: :blue),
  ]

  Style { locks, ties: [tie] }
}

fn on_crown(kind: TieKind) -> Tie { Tie { at: Spot { x: 0, y: -100 }, kind } }

// Sixty places all over the first tie's tail or tuft, and as many on its plait if it has one.
fn parts_of(hair: Hair) -> List<List<Point>> {
  (bundle, held) = (hair.bundles[0], hair.strands.filter(strand => strand.bundle == 0))
  (top, end, tip) = (bundle.top.step, bundle.end.step, held[0].path.size - 1)
  spans = if top == end { [(end + 3, tip)][..] } else { [(end + 3, tip), (top + 3, end - 2)][..] }
  spans.map(((from, to)) => {
    List.filled_by(60, i => held[i * held.size / 60].path[from + i % (to - from)])
  })
}

// A color shows plainly if it's at a sixth of the places.
fn shows(colors: [TestColor], dye: Dye) -> Bool {
  colors.count(color => dye_of(color) == dye) * 6 >= colors.size
}

test "a braid or a tie on a pink and blue parting shows both, on the stage and in a portrait"
    with test_tabs {
  set_time_limit(120s)
  style = parted(on_crown(each(TieKind.braid, TieKind.ponytail)))
  hair = Hair.grow(style)
  expect [Dye.pink, :blue].map(dye => hair.strands.count(it => it.bundle == 0 and it.dye == dye))
    == [147, 149]
  tab = open_with(style)
  staged = parts_of(hair).map(places => on_stage(tab, places))
  tab.click("Portrait 1: 1 trip down the slide")
  printed = parts_of(hair).map(places => in_before_print(tab, Portrait { style, trips: 1 }, places))
  for colors in staged + printed { expect shows(colors, :pink) and shows(colors, :blue) }
}

// Locks in pink, blue and green that are parted, fringed, blended, and lying one under the other.
fn mixtures() -> List<List<Lock>> {
  sides = parted(on_crown(:braid)).locks
  combed = Lock.through([(-60, -75), (20, -110), (115, -40), (125, 200)], dye: :green)
  [
    sides,
    sides + [Lock.through([(0, -72), (0, -20)], dye: :green)],
    [combed, Lock.through([(20, -85), (115, -40), (125, 200)], dye: :pink)],
    [Lock { ..combed, dye: :pink }, Lock.through([(80, -45), (125, 0), (125, 200)], dye: :blue)],
  ]
}

test "any color that's a third of a tie's hair shows in its plait and its tail" with test_tabs {
  set_time_limit(120s)
  (locks, kind) = (mixtures()[each(0..4)], each(TieKind.braid, TieKind.ponytail))
  for (x, y) in [(-12, -100), (14, -100), (-30, -125), (30, -62), (112, -20)] {
    style = Style { locks, ties: [Tie { at: Spot { x, y }, kind }] }
    hair = Hair.grow(style)
    held = hair.strands.filter(strand => strand.bundle == 0)
    tab = open_with(style)
    for places in parts_of(hair) {
      colors = on_stage(tab, places)
      for dye in Dye.all.filter(dye => held.count(it => it.dye == dye) * 3 >= held.size) {
        expect shows(colors, dye)
      }
    }

    tab.close()
  }
}

test "a color that's a third of a braid has a plait of its own" (seed: u16) {
  set_time_limit(120s)
  hair = Hair.grow(Style { locks: scribbles(seed).locks, ties: [on_crown(:braid)] })
  if hair.bundles.is_empty() { return }
  held = hair.strands.filter(strand => strand.bundle == 0)
  for dye in Dye.all.filter(dye => held.count(it => it.dye == dye) * 3 >= held.size) {
    expect plaits_of(hair, 0).any(plait => plait.shadow == dye)
  }
}

test "a lock's lent hair can be seen, beside other hair, on top of it or in its tie"
    with test_tabs {
  set_time_limit(120s)
  (base, lock) = each(
    (long, Lock.through([(20, -112), (90, -100), (140, -40), (165, 120)])),
    (long, long.locks[1]),
    (pigtails, pigtails.locks[1]),
  )
  style = base.with_lock(Lock { ..lock, dye: :blue })
  blue = Hair.grow(style).strands.filter(strand => strand.dye == :blue)
  places = blue.flat_map(strand => [strand.path[8], strand.path[16], strand.path[24]])
  expect blue.size == 12 and on_stage(open_with(style), places).count(is_blue) >= 18
}

test "a blue streak on Long shows from its start to its tip, on either side, flipped or not"
    with test_tabs {
  set_time_limit(120s)
  drawn = each(blue_streak, blue_streak.mirrored())
  tab = open_with(Style { ..long, is_flipped: each(false, true) }.with_lock(drawn))
  for stretch in dotted_line(drawn)[..30].chunks(6) {
    // These are beside the dotted line, which is white.
    places = stretch.flat_map(at => [at + point(-3.0, 3.0), at + point(3.0, 3.0)])
    expect on_stage(tab, places).count(is_blue) >= 8
  }
}

test "any lock that's drawn over loose hair shows all the way along, on either side"
    with test_tabs {
  set_time_limit(120s)
  base = each(Idea.long, Idea.curls, Idea.pigtails)
  var rng = random.new(Int(base))
  for _ in 0..2 {
    start = (rng.between(15, 70), rng.between(-95, -70))
    tip = (rng.between(110, 160), rng.between(40, 240))
    streak = Lock.through([start, (rng.between(105, 135), -30), tip], dye: :blue)
    for drawn in [streak, streak.mirrored()] {
      style = Style { locks: base.style(:tan).locks }.with_lock(drawn)
      blue = Hair.grow(style).strands.filter(strand => strand.dye == :blue)
      tab = open_with(style)
      for step in [3, 16, 30] {
        places = List.filled_by(12, i => blue[i * blue.size / 12].path[step])
        expect on_stage(tab, places).count(is_blue) >= 6
      }

      tab.close()
    }
  }
}

test "no stripe of scalp crosses a band on Long's parting" with test_tabs {
  tab = open_with(with_tie(long, 0, -55))
  colors = on_stage(tab, [-55.0, -58.0, -60.0, -69.0].map(y => point(0.0, y)))
  expect colors.all(color => color == yellow_band)
}

test "every band is on top of the partings and of other ties' hair" with test_tabs {
  set_time_limit(120s)
  (locks, kind) = (mixtures()[each(0, 1)], each(TieKind.braid, TieKind.ponytail))
  for (x, y) in [(0, -60), (0, -100), (6, -80), (-40, -75), (112, -20)] {
    style = Style { locks, ties: [Tie { at: Spot { x, y }, kind }, on_crown(:braid)] }
    hair = Hair.grow(style)
    tab = open_with(style)
    for band in hair.bundles.flat_map(bundle => [bundle.top, bundle.end]) {
      across = band.direction.perpendicular() * F64(band.radius)
      places = List.filled_by(5, i => band.center.to_point() + across * (F64(i) / 2.0 - 1.0))
      for color in on_stage(tab, places) {
        // The second band is a pale turquoise, which mustn't be taken for blue hair.
        expect color != tan_skin and not is_pink(color) and not (is_blue(color) and color.g < 200)
      }
    }

    tab.close()
  }
}

// The places on a parting's line that have at least this many strands of a tail or a plait on them.
fn parting_under_tail(hair: Hair, fewest: Int) -> List<Point> {
  tails = hair.strands
    .filter(it => it.bundle is not none)
    .map(it => resample(it.path[top_band_step..], 400))
  hair.parting.filter(at => tails.count(tail => distance_to(tail, at) < 1.5) >= fewest)
}

test "a parting's line goes under a tail or a plait, and still shows beside it" with test_tabs {
  set_time_limit(120s)
  tie = Tie { at: Spot { x: 0, y: -100 }, kind: each(TieKind.ponytail, TieKind.braid) }
  style = Style { locks: [spike, Lock.through([(0, -70), (0, 60)], dye: :pink)], ties: [tie] }
  hair = Hair.grow(style)
  covered = parting_under_tail(hair, 4)
  touched = parting_under_tail(hair, 1)
  bands = [hair.bundles[0].top, hair.bundles[0].end].map(band => band.center.to_point())
  bare = hair.parting.filter(at => not touched.has(at) and distance_to(bands, at) > 30.0)
  tab = open_with(style)
  expect covered.count(at => distance_to(bands, at) > 25.0) >= 2 and bare.size >= 2
  expect on_stage(tab, covered).all(color => color != tan_skin)
  expect on_stage(tab, bare).any(color => color == tan_skin)
}
