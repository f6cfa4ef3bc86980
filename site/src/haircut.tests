import json
import ./charge { Forces }
import ./geometry { distance, point }
import ./samples {
  blue_streak, bob, braids, count_over_face, cut, is_start_of, least_past_band, lengths_of, line_of,
  long, pigtails, spike, tip_of, top_band_step,
}
import ./tools { add_tie, remove_at, without_empty_ties }

fn count_shortened(before: Style, after: Style) -> Size {
  (was, now) = (lengths_of(before), lengths_of(after))
  List.filled_by(600, i => now[i] < was[i]).count(it => it)
}

// How far down each strand reaches.
fn lowest_of(style: Style) -> List<F64> {
  Hair.grow(style).strands.filter_map(strand => strand.path.map(at => at.y).max())
}

test "a cut across one side of Long ends that side on the line, and static keeps its lengths" {
  (before, hair) = (Hair.grow(long), Hair.grow(cut(long, [(40, 100), (200, 100)])))
  expect hair.strands.size == 600 and hair.parting == before.parting
  for i, strand in hair.strands {
    if strand.path[0].x < 0.0 {
      expect strand == before.strands[i]
    } else {
      expect tip_of(strand).y.is_near(100.0, 0.01) and strand.dye == :ginger
      expect is_start_of(strand.path, before.strands[i].path)
    }
  }

  right = hair.strands.filter(it => it.path[0].x > 0.0).map(it => path_length(it.path).round())
  expect (right.size, right.min(), right.max()) == (300, 109.0, 280.0)
  for i, path in hair.pose(Forces { charge: 3.0 }) {
    expect path_length(path).is_near(path_length(hair.strands[i].path), 1e-6)
  }
}

test "a cut near the roots leaves 12 of stubble" {
  style = cut(long, [(20, -130), (20, -40)])
  lengths = lengths_of(style)
  expect lengths.size == 600 and count_shortened(long, style) == 84
  expect lengths.count(it => it.is_near(12.0, 1e-6)) == 51 and lengths.all(it => it > 11.999)
}

test "a cut that would shorten nothing says why" {
  expect cut(long, [(200, -150), (260, -50)]) fails Mistake.nothing_to_cut
  expect cut(long, [(120, 0)]) fails Mistake.nothing_to_cut
  expect cut(Style {}, [(-200, -80), (200, -80)]) fails Mistake.nothing_to_cut
  (low, high) = ([(40, 100), (200, 100)], [(20, -130), (20, -40)])
  expect cut(cut(long, low), low) fails Mistake.nothing_to_cut
  expect cut(cut(long, high), high) fails Mistake.only_stubble
}

test "a line that crosses the hair twice cuts it at the upper crossing" {
  hook = [(40, 200), (220, 200), (220, 100), (40, 100)]
  expect cut(long, hook) == cut(long, hook[2..]) and cut(long, hook.reversed()) == cut(long, hook)
}

test "a lock over the face can be cut to a fringe" {
  shaggy = long.with_lock(Lock.through([(0, -78), (0, 70)]))
  style = cut(shaggy, [(-60, -15), (60, -15)])
  expect count_over_face(shaggy) == 121 and count_over_face(style) == 0
  expect count_shortened(shaggy, style) == 175
}

test "a new lock grows as it was drawn, and the cut applies again once it's removed" {
  bobbed = cut(long, [(-200, 100), (200, 100)])
  style = bobbed.with_lock(blue_streak)
  (left, hair) = (lengths_of(bobbed), Hair.grow(style))
  expect hair.strands.count(strand => tip_of(strand).y > 150.0) == 226
  for i, strand in hair.strands {
    expect if strand.guides[0] == 2 {
      tip_of(strand).y > 150.0
    } else {
      path_length(strand.path) <= left[i] + 1e-6
    }
  }

  expect lengths_of(style.dyed(:green)) == lengths_of(style)
  expect remove_at(style, point(125.0, 190.0)) == bobbed
}

test "a later cut shortens a new lock, and each cut holds once that lock is removed" {
  bobbed = cut(long, [(-200, 100), (200, 100)])
  y = each(50, 140)
  style = cut(bobbed.with_lock(blue_streak), [(40, y), (200, y)])
  expect Hair.grow(style).strands.all(it => it.guides[0] != 2 or tip_of(it).y < F64(y) + 0.01)
  (first, second) = (lengths_of(bobbed), lengths_of(style))
  for i, length in lengths_of(Style { ..style, locks: style.locks[..2] }) {
    expect length <= first[i] + 1e-6
    if y == 50 and i >= 300 { expect length <= second[i] + 1e-6 }
  }
}

test "a strand that follows a new lock just as much as an old one, or is lent to it, isn't cut" {
  old_lock = Lock.through([(0, -70), (-60, -200)], dye: :green)
  new_lock = each(old_lock, Lock.through([(0, -70), (60, -200)], dye: :green))
  stump = cut(Style { locks: [old_lock] }, [(-300, -120), (300, -120)])
  uncut = Hair.grow(Style { locks: [old_lock, new_lock] })
  expect uncut.strands.count(it => it.is_lent or it.owners.size == 2) >= 12
  for i, strand in Hair.grow(stump.with_lock(new_lock)).strands {
    expect strand.cut?.length
      == if strand.owners.has(1) { none } else { stump.locks[0].length_at(i) }
    if strand.owners.has(1) { expect strand == uncut.strands[i] }
  }
}

test "hair stays cut when its own lock is removed, and it comes to follow an older one" {
  style = cut(long, [(40, 100), (200, 100)])
  left = lengths_of(style)
  for i, length in lengths_of(remove_at(style, point(128.0, 30.0)))[300..] {
    expect length <= left[300 + i] + 1e-6
  }
}

test "strands that no cut crossed grow long when their fringe is removed" {
  cropped = cut(bob, [(-200, 0), (200, 0)])
  expect lowest_of(cropped).all(y => y <= 6.0)
  style = remove_at(remove_at(cropped, point(28.0, -25.0)), point(-28.0, -25.0))
  expect style.locks.size == 2 and lowest_of(style).count(y => y > 30.0) == 298
  expect lowest_of(style).max() is some(y) and y.is_near(126.0, 0.5)
}

test "a tail that follows cut hair shortens the uncut strands in it, until it's untied" {
  lopsided = cut(long, [(-200, -10), (-40, -10)])
  style = add_tie(lopsided, point(-10.0, -70.0), :ponytail)
  (was, hair) = (Hair.grow(lopsided), Hair.grow(style))
  halved = List.filled_by(600, i => i).count(i => {
    was.strands[i].cut is none
      and path_length(hair.strands[i].path) < path_length(was.strands[i].path) / 2.0
  })

  expect hair.tied_count() == 341 and halved == 142
  expect Hair.grow(remove_at(style, point(-10.0, -70.0))).strands == was.strands
}

test "a dotted lock stops at the cut, and Remove goes by what's left" {
  style = cut(long, [(40, 100), (200, 100)])
  expect dotted_line(style.locks[0]) == dotted_line(long.locks[0])
  expect dotted_line(style.locks[1]).last() is some(tip) and tip.y.is_near(100.0, 0.01)
  expect remove_at(long, point(125.0, 190.0)).locks.size == 1
  expect remove_at(style, point(125.0, 190.0)) fails Mistake.nothing_to_remove
}

test "a haircut reads back, and a style from before there were any is uncut" {
  style = cut(long, [(40, 100), (200, 100)])
  expect json.decode<Style>(json.encode(style)) == style
  saved = `{"locks":[{"spots":[{"x":0,"y":-90},{"x":0,"y":-200}],"dye":"green"}],"ties":[]}`
  expect json.decode<Style>(saved) == Style { locks: [spike] }
}

fn expect_no_growth(before: Style, after: Style) {
  (was, hair) = (lengths_of(before), Hair.grow(after))
  for i, strand in hair.strands {
    if strand.cut is not none { expect path_length(strand.path) <= was[i] + 1e-6 }
  }
}

test "a tie on a fringe that was cut out of the eyes leaves the face clear" {
  fringed = cut(long.with_lock(Lock.through([(0, -78), (0, 70)])), [(-60, -15), (60, -15)])
  style = add_tie(fringed, point(25.0, -65.0), :ponytail)
  expect count_over_face(style) == 0
  expect count_over_face(add_tie(fringed, point(25.0, -65.0), :braid)) == 0
  expect Hair.grow(style).strands.any(it => it.bundle == 0 and it.cut is not none)
  expect_no_growth(fringed, style)
}

test "a braid of cut hair is short enough for it, and comes out to leave the same haircut" {
  bobbed = cut(long, [(-200, 150), (200, 150)])
  style = add_tie(bobbed, point(122.0, 0.0), :braid)
  hair = Hair.grow(style)
  expect 280 <= hair.tied_count() <= 300 and 70 < hair.bundles[0].end.center.y < 136
  expect_no_growth(bobbed, style)
  expect remove_at(style, point(122.0, 0.0)) == bobbed
}

test "a tie leaves loose the hair that's too short for it, and isn't made if too little is left" {
  slanted = cut(long, [(105, -10), (150, 60)])
  (loose, hair) = (Hair.grow(slanted), Hair.grow(add_tie(slanted, point(122.0, 0.0), :ponytail)))
  expect 20 < hair.tied_count() < 280
  for i, strand in hair.strands {
    if strand.bundle is none { expect strand == loose.strands[i] }
    if strand.bundle == 0 {
      expect path_length(strand.path[top_band_step..]) >= least_past_band
    }
  }

  cropped = cut(long, [(40, 25), (200, 25)])
  expect add_tie(cropped, point(122.0, 0.0), :ponytail).ties.size == 1
  expect add_tie(cropped, point(122.0, 0.0), :braid) fails Mistake.nothing_to_tie
}

// Checks that a cut moved no band, and that every strand is still where it was, as far as it goes.
fn expect_just_trimmed(before: Style, after: Style) {
  (was, hair) = (Hair.grow(before), Hair.grow(after))
  expect hair.bundles.map(it => (it.top, it.end)) == was.bundles.map(it => (it.top, it.end))
  for i, strand in hair.strands {
    expect strand.bundle == was.strands[i].bundle and is_start_of(strand.path, was.strands[i].path)
  }
}

test "a cut across a pigtail just trims it, and it's no longer once it's untied" {
  style = cut(pigtails, [(130, 20), (280, 20)])
  expect_just_trimmed(pigtails, style)
  right = Hair.grow(style).strands.filter(strand => strand.bundle == 1)
  expect right.size == 300 and right.all(strand => tip_of(strand).y.is_near(20.0, 0.01))
  untied = remove_at(style, point(112.0, -50.0))
  expect Hair.grow(untied).strands[300..].all(it => it.bundle is none and it.cut is not none)
  expect_no_growth(style, untied)
}

test "a cut between the head and a band lets that tie fall out" {
  style = without_empty_ties(cut(pigtails, [(100, -130), (100, 20)]))
  (was, hair) = (Hair.grow(pigtails), Hair.grow(style))
  expect style.ties == pigtails.ties[..1] and hair.strands[..300] == was.strands[..300]
  expect hair.strands[300..].all(it => it.bundle is none and path_length(it.path).round() <= 112.0)
}

test "a tie holds the strands that are cut 14 or more past it, and lets the others drop" {
  (was, line) = (Hair.grow(pigtails), line_of([(123, -110), (123, -10)]))
  hair = Hair.grow(cut_along(pigtails, was, line))
  expect 320 < hair.tied_count() < 580 and hair.bundles[1].top == was.bundles[1].top
  for i in 300..600 {
    past =
      first_crossing(was.strands[i].path[top_band_step..], line) else panic("a strand was missed")
    expect (hair.strands[i].bundle == 1) == (past >= least_past_band - 0.01)
  }
}

test "a tail stays put however often it's trimmed, if it's brushed or was left over the face" {
  base = long.with_lock(Lock.through([(0, -78), (0, each(-22, 70))]))
  var style = add_tie(base, point(25.0, -65.0), :ponytail)
  for y in [20, 0, -25] {
    trimmed = cut(style, [(-90, y), (200, y)])
    expect_just_trimmed(style, trimmed)
    style = trimmed
  }
}

test "a tie on cut hair stays put when it's cut again" {
  tied = add_tie(cut(long, [(-200, 150), (200, 150)]), point(122.0, 0.0), :ponytail)
  expect_just_trimmed(tied, cut(tied, [(-200, 40), (200, 40)]))
}

test "hair that's cut out of one tie doesn't jump into another" {
  tied = add_tie(add_tie(long, point(122.0, 0.0), :ponytail), point(-10.0, -100.0), :ponytail)
  style = without_empty_ties(cut(tied, [(70, -15), (200, -15)]))
  (was, hair) = (Hair.grow(tied), Hair.grow(style))
  expect style.ties.size == 1 and hair.strands[300..].all(strand => strand.bundle is none)
  expect hair.strands[..300].map(it => it.path) == was.strands[..300].map(it => it.path)

  // It can still be tied again.
  expect Hair.grow(add_tie(style, point(45.0, -90.0), :ponytail)).tied_count() > hair.tied_count()
}

test "a cut across a plait moves its last band up, and leaves a tuft" {
  (was, hair) = (Hair.grow(braids), Hair.grow(cut(braids, [(70, 150), (190, 150)])))
  braid = hair.bundles[1]
  expect was.bundles[1].end.center.to_point() == point(141.0, 198.0) and braid.end.center.y < 140
  expect braid.top == was.bundles[1].top and braid.top.center.to_point() == point(116.0, 36.0)
  expect hair.strands.count(strand => strand.bundle == 1) == 221
  for i, path in hair.pose(Forces { charge: 3.0 }) {
    strand = hair.strands[i]
    if strand.bundle != 1 { continue }
    expect 125.0 <= tip_of(strand).y <= 160.0
    for band in [braid.top, braid.end] {
      expect distance(path[band.step], band.center.to_point()) <= F64(band.radius)
    }
  }
}

fn count_in_right_braid(places: [(Int, Int)]) -> Size {
  Hair.grow(cut(braids, places)).strands.count(strand => strand.bundle == 1)
}

test "a braid keeps all its strands if it's cut 60 or more below its top band, even part way" {
  set_time_limit(120s)
  for y in 96..=226 by 10 {
    expect count_in_right_braid([(70, y), (190, y)]) == 221
    expect count_in_right_braid([(125 + y / 20, y), (190, y)]) == 221
  }
}

test "a braid that's cut nearer keeps the strands that it can, and comes undone within 25" {
  expect count_in_right_braid([(70, 76), (190, 76)]) == 221
  expect 20 < count_in_right_braid([(70, 66), (190, 66)]) < 221
  expect count_in_right_braid([(70, 60), (190, 60)]) == 0
  nicked = Hair.grow(cut(braids, [(122, 60), (190, 60)]))
  expect 20 < nicked.strands.count(strand => strand.bundle == 1) < 221
  expect nicked.bundles[1].end == Hair.grow(braids).bundles[1].end
}

test "trimming a braid's tuft moves nothing, even if it's a tuft that a cut made" {
  expect_just_trimmed(braids, cut(braids, [(70, 222), (190, 222)]))
  shortened = cut(braids, [(70, 150), (190, 150)])
  y = Hair.grow(shortened).bundles[1].end.center.y + 16
  expect_just_trimmed(shortened, cut(shortened, [(70, y), (190, y)]))
}

test "a second cut doesn't plait a shortened braid down again" {
  once = cut(braids, [(70, 100), (116, 100)])
  expect Hair.grow(once).strands.count(strand => strand.bundle == 1) == 221
  expect Hair.grow(once).bundles[1].end.center.to_point() == point(124.0, 85.0)

  twice = json.decode<Style>(json.encode(without_empty_ties(cut(once, [(70, 40), (116, 40)]))))
  (was, hair) = (Hair.grow(braids), Hair.grow(twice))
  braid = hair.bundles[1]
  expect hair.strands.count(strand => strand.bundle == 1) == 124
  expect braid.top.center.to_point() == point(116.0, 36.0) and braid.end.center.y <= 85
  expect hair.bundles[0] == was.bundles[0]
  for i, path in hair.pose(Forces { charge: 3.0 }) {
    if was.strands[i].bundle == 0 { expect hair.strands[i] == was.strands[i] }
    if hair.strands[i].bundle == 1 { expect braid.holds(path) }
  }
}

test "hair that was too short for a braid stays loose when the braid is shortened" {
  tied = add_tie(cut(long, [(128, 70), (200, 70)]), point(122.0, 0.0), :braid)
  (was, hair) = (Hair.grow(tied), Hair.grow(cut(tied, [(60, 75), (200, 75)])))
  expect was.tied_count() < 300 and hair.bundles[0].end.center.y < 60
  expect hair.strands.map(it => it.bundle) == was.strands.map(it => it.bundle)
}

test "the cut ends are just what was taken off" {
  line = line_of([(40, 100), (200, 100)])
  ends = clippings_of(long, Hair.grow(long), line)
  (before, after) = (lengths_of(long), lengths_of(cut_along(long, Hair.grow(long), line)))
  expect ends.size == 300
  for i, end in ends {
    expect end.path[0].y.is_near(100.0, 0.01) and end.fallen() == end.path
    expect path_length(end.path).is_near(before[300 + i] - after[300 + i], 1e-6)
  }
}
