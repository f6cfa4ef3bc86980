import ./geometry { distance_to, point, polar }
import ./hair { Hair }
import ./samples { fingerprint, has_clear_face, left_lock, long, right_lock, tip_of }
import ./strand { Survey }
import ./style { Dye, Lock, Spot, Style }
import ./tools { remove_at }

const top_spike = Lock.through([(0, -100), (0, -200)], dye: :blue)

// The locks whose own this strand is: it has their color, and blends none that's nearer.
fn owners_of(hair: Hair, i: Int) -> List<Int> {
  (strand, distances) = (hair.strands[i], Survey(roots[i].at, hair.guides).distances)
  strand.guides.filter(number => {
    hair.guides[number].dye == strand.dye
      and strand.guides.all(other => distances[number] <= distances[other])
  })
}

fn own_counts(hair: Hair) -> List<Int> {
  var counts = List.filled(hair.guides.size, 0)
  for i in 0..hair.strands.size {
    for number in owners_of(hair, i) { counts[number] += 1 }
  }

  counts
}

test "a spike from the very top of Long grows hair, and removing it gives back Long" {
  style = long.with_lock(top_spike)
  hair = Hair.grow(style)
  (blue, ginger) =
    (hair.strands.filter(it => it.dye == :blue), hair.strands.filter(it => it.dye == :ginger))
  expect blue.size == 12 and ginger.size == 588
  expect blue.all(it => tip_of(it).y < -175.0 and it.path.all(at => at.x.abs() < 20.0))
  expect ginger.all(it => tip_of(it).y > 150.0 and tip_of(it).x * it.path[0].x > 0.0)
  expect remove_at(style, point(0.0, -180.0)) == long
}

test "a lock just outside Long's hair grows hair, which follows it down the side" {
  lock = Lock.through([(20, -112), (90, -100), (140, -40), (165, 120)], dye: :blue)
  hair = Hair.grow(long.with_lock(lock))
  blue = hair.strands.filter(it => it.dye == :blue)
  expect blue.size == 12 and has_clear_face(hair)
  expect blue.all(it => tip_of(it).y > 70.0 and distance_to(hair.guides[2].path, tip_of(it)) < 45.0)
}

test "the same line drawn 24 times grows hair for each" {
  locks = List.filled_by(24, i => Lock.through([(0, -90), (0, -200)], dye: Dye.all[i / 3]))
  hair = Hair.grow(Style { locks })
  expect hair.strands.size == 600 and own_counts(hair) == [324] + List.filled(23, 12)
  expect Dye.all.all(dye => hair.strands.count(it => it.dye == dye) >= 36)
}

// A straight lock from the scalp or the slack round it. There are few, so they're often the same.
type Place = Int where -3 <= it <= 3
type Height = Int where 0 <= it <= 2
data Line { around: Place, height: Height, lean: Place, dye: Dye }
type Lines = List<Line> where 1 <= it.size <= 24

fn Line.lock(self) -> Lock {
  angle = F64(@around) * 0.5
  start = polar(angle, 78.0 + F64(@height) * 22.0)
  Lock { spots: [Spot.near(start), Spot.near(start + polar(angle + F64(@lean), 120.0))], dye: @dye }
}

fn crowded(lines: [Line], count: Size) -> Hair {
  Hair.grow(Style { locks: List.filled_by(count, i => lines[i % lines.size].lock()) })
}

test "every lock has 12 strands of its own, however they crowd each other" (
  lines: Lines,
  is_full: Bool,
) {
  set_time_limit(120s)
  hair = crowded(lines, if is_full { 24 } else { lines.size })
  expect own_counts(hair).all(count => count >= 12)
  expect hair.strands.map(strand => strand.path[0]) == roots.map(root => root.at)
}

test "only a short lock is lent roots, and they're the nearest that can be spared" (lines: Lines) {
  set_time_limit(120s)
  hair = crowded(lines, lines.size)
  (counts, owners) = (own_counts(hair), List.filled_by(600, i => owners_of(hair, i)))
  spare = List.filled_by(600, i => i).filter(i => owners[i].all(number => counts[number] > 12))
  for i, strand in hair.strands {
    expect strand.owners == owners[i]
    if not strand.is_lent { continue }
    start = hair.guides[strand.guides[0]].path[0]
    expect counts[strand.guides[0]] == 12
    expect spare.all(other => distance(roots[other].at, start) >= distance(roots[i].at, start))
  }
}

test "the strands that aren't lent stay as they were" {
  (before, after) = (Hair.grow(long).strands, Hair.grow(long.with_lock(top_spike)).strands)
  expect List.filled_by(600, i => i).count(i => before[i] == after[i]) == 588
}

// The second is the nearest lock to just 10 roots, but has an equal share in most of the others.
test "two spikes from one spot share their hair, and need no roots lent" {
  pink = Lock.through([(0, -92), (0, -200)], dye: :pink)
  blue = Lock.through([(0, -92), (30, -200)], dye: :blue)
  expect fingerprint(Style { locks: [pink, blue] }) == 1994719636
}

test "a parting's line doesn't run through a spike that stands on it" {
  locks = [left_lock, right_lock, Lock.through([(0, -110), (0, -200)])]
  expect Hair.grow(Style { locks: locks[..2] }).parting.any(at => at.y < -96.0)
  expect Hair.grow(Style { locks }).parting.map(at => at.y).min() is some(top) and top > -96.0
}
