import random
import test_tabs { css }
import ./guide { Course }
import ./playing {
  color_at, draw, is_blue, is_pink, left_stroke, move_to, open_page, pixel, right_stroke,
  saved_style, tally, yellow_band,
}
import ./samples { braids, long, pigtails, tip_of }
import ./style { Lock, Spot }

with test_tabs

test "two locks make a full, parted head, with each side in its own color" {
  tab = open_page()
  expect tally(tab) == ["0 locks", "0 strands"]
  tab.click("Pink hair")
  draw(tab, left_stroke)
  expect tally(tab) == ["1 lock", "600 strands"] and is_pink(color_at(tab, 40, -75))
  tab.click("Blue hair")
  draw(tab, right_stroke)
  expect tally(tab) == ["2 locks", "600 strands", "parted"]
  expect is_pink(color_at(tab, -40, -75)) and is_blue(color_at(tab, 40, -75))
  tab.click("Dye it all")
  expect is_blue(color_at(tab, -40, -75)) and tab.is_disabled("Dye it all")
}

test "two arches make a parted head, which stands above the crown on both sides" {
  tab = open_page()
  arch = [(8, -92), (45, -150), (120, -170), (180, -80), (190, 80)]
  tab.click("Pink hair")
  draw(tab, arch.map(((x, y)) => (-x, y)))
  tab.click("Blue hair")
  draw(tab, arch)
  expect tally(tab) == ["2 locks", "600 strands", "parted"]
  expect is_pink(color_at(tab, -95, -148)) and is_blue(color_at(tab, 95, -148))
}

test "the hair grows while the lock is still being drawn" {
  tab = open_page()
  move_to(tab, 0, -90)
  tab.pointer_down()
  move_to(tab, 0, -200)
  expect tally(tab) == ["1 lock", "600 strands"] and tab.is_disabled("Undo")
}

test "a stroke that misses the head, or is only a tap, gets advice and changes nothing" {
  tab = open_page()
  draw(tab, [(-200, 0), (-200, 100)])
  expect tab.is_visible("Hair grows from the top of the head. Start your line there.")
  draw(tab, [(0, -90)])
  expect tab.is_visible("Hold and drag to draw a longer lock.")
  expect tally(tab) == ["0 locks", "0 strands"] and tab.is_disabled("Undo")
}

test "a second finger can't end a stroke, and an interrupted one leaves no lock" {
  tab = open_page()
  (x, y) = pixel(tab, 0, -90)
  tab.finger_down(css("#stage"), x, y)
  tab.finger_move(css("#stage"), x, y - 100.0)
  tab.finger_down(css("#stage"), x + 40.0, y, finger: 2)
  tab.finger_move(css("#stage"), x + 140.0, y, finger: 2)
  tab.finger_up(finger: 2)
  expect tally(tab) == ["1 lock", "600 strands"]
  tab.cancel_touch()
  expect tally(tab) == ["0 locks", "0 strands"]
}

test "a resting hand that the browser takes back doesn't drop the lock that's being drawn" {
  tab = open_page()
  move_to(tab, 0, -90)
  tab.pointer_down()
  move_to(tab, 0, -200)
  (x, y) = pixel(tab, 200, 0)
  tab.finger_down(css("#stage"), x, y)
  tab.cancel_touch()
  tab.pointer_up()
  expect tally(tab) == ["1 lock", "600 strands"]
}

test "a tool ends up just the same, whatever another pointer does meanwhile" {
  set_time_limit(120s)
  (label, from, to) = each(("Draw", (0, -90), (0, -200)), ("Braid", (118, 0), (118, 30)))
  is_canceled = each(false, true)
  tab = open_page()
  tab.click("Long")
  tab.click(label)
  draw(tab, [from, to])
  undisturbed = tab.stored(:local, "style")
  tab.click("Undo")
  expect tab.stored(:local, "style") != undisturbed
  move_to(tab, from.0, from.1)
  tab.pointer_down()

  // The other one comes down on the scalp, the slide, the railing and the sky.
  for (x, y) in [(-40, -80), (-280, 260), (320, 260), (200, -100)] {
    (left, top) = pixel(tab, x, y)
    tab.finger_down(css("#stage"), left, top)
    tab.finger_move(css("#stage"), left - 20.0, top - 60.0)
    if is_canceled { tab.cancel_touch() } else { tab.finger_up() }
  }

  move_to(tab, to.0, to.1)
  tab.pointer_up()
  expect tab.stored(:local, "style") == undisturbed and tab.count(css(".toast")) == 0
}

test "starting over can be undone and redone, and keeps the skin" {
  tab = open_page()
  tab.click("Deep skin")
  tab.click("Spikes")
  tab.click("Start over")
  expect tally(tab) == ["0 locks", "0 strands"] and color_at(tab, 0, -20).r == 0x84
  tab.click("Undo")
  expect tally(tab) == ["5 locks", "600 strands"]
  tab.click("Redo")
  expect tally(tab) == ["0 locks", "0 strands"] and tab.is_disabled("Redo")
}

test "a tie and a braid each gather a side, and Remove lets it loose again" {
  set_time_limit(120s)
  tab = open_page()
  draw(tab, left_stroke)
  draw(tab, right_stroke)
  tab.click("Tie")
  draw(tab, [(-118, 30)])
  expect tally(tab) == ["2 locks", "600 strands", "300 tied", "parted"]
  expect color_at(tab, -118, 30) == yellow_band
  draw(tab, [(-118, 30)])
  expect tab.is_visible("There's no loose hair to gather there.")
  tab.click("Braid")
  draw(tab, [(118, 30)])
  expect tally(tab) == ["2 locks", "600 strands", "600 tied", "parted"]
  tab.click("Remove")
  draw(tab, [(-118, 30)])
  expect tally(tab) == ["2 locks", "600 strands", "300 tied", "parted"]
  draw(tab, [(70, -80)])
  expect tally(tab) == ["1 lock", "600 strands"]
}

test "a braid has a second band near its tip, and doesn't come back once its hair has gone" {
  set_time_limit(120s)
  tab = open_page()
  draw(tab, right_stroke)
  tab.click("Braid")
  draw(tab, [(118, 30)])
  expect [110, 118, 126, 134].any(y => color_at(tab, 120, y) == yellow_band)
  tab.click("Remove")
  draw(tab, [(70, -80)])
  tab.click("Draw")
  draw(tab, right_stroke)
  expect tally(tab) == ["1 lock", "600 strands"]
}

test "after a long rub, Remove, Tie and Braid act where the pointer is let go" {
  set_time_limit(120s)
  label = each("Remove", "Tie", "Braid")
  tab = open_page()
  tab.click("Long")
  tab.click(label)
  draw(tab, [(120, 0), (120, 150), (-120, 150), (-120, 0), (-120, 150), (120, 150), (120, 0)])
  if label == "Remove" {
    expect saved_style(tab).locks == long.locks[..1]
  } else {
    expect saved_style(tab).ties.map(tie => tie.at) == [Spot { x: 120, y: 0 }]
    expect color_at(tab, 120, 0) == yellow_band
  }
}

test "however the pointer got there, Remove, Tie and Braid do just what a tap would" {
  set_time_limit(120s)
  tab = open_page()
  tab.click("Long")
  tab.click(each("Remove", "Tie", "Braid"))
  var rng = random.new(1)
  for turns in [0, 1, 2, 4, 8, 16] {
    (x, y) = (rng.between(110, 130) * if rng.chance(0.5) { -1 } else { 1 }, rng.between(-20, 120))
    draw(tab, [(x, y)])
    tapped = saved_style(tab)
    tab.click("Undo")

    // It wanders anywhere, and slows down at the end.
    wander = List.filled_by(turns, _ => (rng.between(-200, 200), rng.between(-150, 200)))
    draw(tab, wander + [(x + rng.between(-9, 9), y + rng.between(-9, 9)), (x, y)])
    expect saved_style(tab) == tapped
    tab.click("Undo")
  }
}

test "Remove takes a braid out by its band, and on its plait takes the lock instead" {
  set_time_limit(120s)
  tab = open_page()
  tab.click("Braids")
  tab.click("Remove")
  draw(tab, [(128, 115)])
  expect tally(tab)[..3] == ["2 locks", "600 strands", "299 tied"]
  expect saved_style(tab).locks == [braids.locks[0], braids.locks[2]]
  expect Hair.grow(saved_style(tab)).bundles.map(it => it.end.center) == [Spot { x: -130, y: 141 }]
  tab.click("Undo")
  draw(tab, [(141, 198)])
  expect tally(tab)[..3] == ["3 locks", "600 strands", "220 tied"]
  expect saved_style(tab) == Style { ..braids, ties: braids.ties[..1] }
}

test "Remove on a pigtail takes its lock, and both ties share the hair that's left" {
  tab = open_page()
  tab.click("Pigtails")
  tab.click("Remove")
  draw(tab, [(195, 20)])
  expect saved_style(tab) == Style { ..pigtails, locks: pigtails.locks[..1] }
  strands = Hair.grow(saved_style(tab)).strands
  expect [0, 1].map(number => strands.count(it => it.bundle == number)) == [497, 93]
}

test "a lock grows from the end that was drawn first, unless that's too far from the scalp" {
  tab = open_page()
  draw(tab, [(0, -32), (0, -95)])
  expect saved_style(tab).locks == [Lock.through([(0, -32), (0, -95)])]
  expect Hair.grow(saved_style(tab)).strands.all(it => tip_of(it).y < it.path[0].y)
  tab.click("Undo")
  draw(tab, [(0, -20), (0, -95)])
  expect saved_style(tab).locks == [Lock.through([(0, -95), (0, -20)])]
  expect Hair.grow(saved_style(tab)).guides[0].course == Course { sweep: :forward }
}
