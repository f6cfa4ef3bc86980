// One hair, which takes its shape and its color from the guides near its root.
import ./combing { is_astray, is_bent }
import ./face { covers_face, length_to_face, push_off_face }
import ./geometry { Point, bearing, mix, path_length, point, shorten }
import ./guide { Guide, Side, steps }
import ./parting { Patches }
import ./scalp { Quirks, Root }
import ./style { Dye, Length, in_units }

// `path` is how the strand lies at rest, from its root to its tip. Only the part after point
// number `pinned` can move. That's the root of a loose strand, and the last band of a tied one.
//
// `guides` has the numbers of those that it blends, nearest first. Four jobs each go by one of
// them. That's often the same one, but not where two have equal shares or differ in color.
//
// - `main_guide` is the one that it follows most, or the newest of several. It keeps the strand's
//   haircut, and gives it its shape where a blend won't do.
// - `owners` are all that it follows most and has the color of. It counts toward their 12 strands.
// - `nearest_guide()` says which side of a parting it's on, and which way it pulls a tail.
// - `dye_guide(…)` is the nearest that has its color, and says what it's painted over.
pub data Strand {
  path: List<Point>,
  guides: List<Int>,
  dye: Dye,
  quirks: Quirks,
  owners: List<Int> = [],
  main_guide: Int = 0,
  is_lent: Bool = false,
  cut: Cut? = none,
  pinned: Size = 0,
  bundle: Size? = none,
} where pinned < path.size

// What's been cut off the strand at root number `root`, which would lie along `whole` if it were
// loose and uncut.
pub data Cut { root: Int, whole: List<Point>, length: Length }

pub fn Strand.nearest_guide(self) -> Int { @guides[0] }

pub fn Strand.dye_guide(self, guides: [Guide]) -> Int {
  @guides.first_where(number => guides[number].dye == @dye)
    else panic("a strand has the color of a lock that it blends")
}

pub spec fn Strand.is_rooted_at(self, root: Point) -> Bool {
  identical(@path[0], root) and if @cut is some(cut) { identical(cut.whole.first(), some(root)) }
}

// The same loose strand, ended at `length` if it's any longer.
pub fn Strand.cut_to(take self, root: Int, length: Length?) -> Strand {
  require @pinned == 0

  claim identical(result, Strand { ..self, path: result.path, cut: result.cut })
  claim if length is none { identical(result, self) } else { result.cut?.length == length }
  claim if length is some(left) { path_length(result.path) <= in_units(left) }
  claim if @cut is none { result.is_rooted_at(@path[0]) }

  // What's left lies just where it did.
  claim if @cut is none {
    every i in 0..result.path.size - 1 { identical(result.path[i], @path[i]) }
  }

  left = length else return self
  cut = Cut { root, whole: @cut?.whole else @path, length: left }
  Strand { ..self, path: shorten(cut.whole, in_units(left)), cut }
}

// How far each guide counts as being from one root.
pub data Survey { distances: List<F64>, nearest_first: List<Int> }

pub fn Survey.new(root: Point, guides: [Guide]) -> Survey {
  // Every guide is listed, and none comes after one that's further off.
  claim result.distances.size == guides.size
  claim is_permutation(result.nearest_first, range_list(0, guides.size))
  claim every later in 0..guides.size {
    every earlier in 0..later {
      not (result.distances[result.nearest_first[later]]
        < result.distances[result.nearest_first[earlier]])
    }
  }

  distances = distances_from(root, guides)
  numbers = List.filled_by(guides.size, number => Int(number))
  nearest_first = numbers.sorted_by(number => distances[number])
  Survey { distances, nearest_first }
}

// An arch leaves the scalp at once, so a lock that began beside it could be nearer to all of its
// roots. A guide that falls away from a root therefore counts as just further off than a rival that
// falls toward it.
fn distances_from(root: Point, guides: [Guide]) -> List<F64> {
  var distances = guides.map(guide => guide.join_from(root).1)
  root_bearing = bearing(root)
  is_toward = guides.map(guide => guide.falls_toward(root_bearing))
  for side in Side.all {
    var to_rivals = List<F64>()
    for i, guide in guides {
      if guide.course.fall != side and is_toward[i] { to_rivals.push(distances[i]) }
    }

    to_rival = to_rivals.min() else continue
    for i, guide in guides {
      if guide.course.fall == side and not is_toward[i] {
        distances[i] = max(distances[i], to_rival + 1e-6)
      }
    }
  }

  distances
}

// A guide, and its share of a blend. The shares of a blend add up to 1.
data Influence { guide: read Guide, share: F64 }

pub fn Strand.grow(root: Root, survey: Survey, guides: [Guide], patches: Patches) -> Strand {
  claim identical(result.path[0], root.at) and result.bundle is none
  claim result.guides.first() == survey.nearest_first.first()
  claim every a in result.guides {
    every b in result.guides { patches.can_mix(a, b) }
  }

  claim any number in result.guides { guides.get(number)?.dye == result.dye }
  claim not result.is_lent and result.cut is none and result.pinned == 0

  claim every number in result.owners {
    result.guides.has(number) and guides.get(number)?.dye == result.dye
  }

  claim 0 <= result.main_guide < guides.size
  claim spares_face(result.path, guides[result.main_guide], root)

  // It's owned by just the guides that have its color, and that no other has a larger share than.
  spec shares = shares_of(result.guides, survey)
  claim every number: Int {
    result.owners.has(number) == any i, it in result.guides {
      it == number
        and guides.get(it)?.dye == result.dye
        and every other in shares { not (other > shares[i]) }
    }
  }

  // Of all the guides that no other has a larger share than, `main_guide` was drawn last.
  claim any i, it in result.guides {
    it == result.main_guide and every other in shares { not (other > shares[i]) }
  }

  claim every i, it in result.guides {
    if every other in shares { not (other > shares[i]) } { it <= result.main_guide }
  }

  chosen = patches.choose_blend(survey.nearest_first)
  blend = weigh(chosen, survey, guides)
  spec weighed = shares_of(chosen, survey)
  prove every i in 0..blend.size {
    is_largest(blend, i) == every other in weighed { not (other > weighed[i]) }
  }

  main_guide = find_main_guide(chosen, blend)
  dye = pick_dye(blend, root.quirks.dye)
  Strand {
    path: shape(blend, guides[main_guide], root),
    guides: chosen,
    dye,
    quirks: root.quirks,
    owners: find_owners(chosen, blend, dye),
    main_guide,
  }
}

// The strand of a root that's lent to one guide, which grows as if there were no others.
pub fn Strand.lend(root: Root, number: Int, guides: [Guide], patches: Patches) -> Strand {
  claim result.guides == [number] and result.owners == [number] and result.is_lent
  claim identical(result.path[0], root.at) and result.bundle is none
  claim guides.get(number)?.dye == result.dye
  claim result.main_guide == number and result.cut is none and result.pinned == 0

  alone = Survey { distances: List.filled(guides.size, 0.0), nearest_first: [number] }
  Strand { ..Strand.grow(root, alone, guides, patches), is_lent: true }
}

// A strand takes nothing from a guide that isn't in its list. Such a guide could have any other
// shape or color, and the strand would be just the same, so long as the survey and the partings
// were.
pub proof fn other_guides_are_ignored(
  root: Root,
  survey: Survey,
  guides: [Guide],
  redrawn: [Guide],
  patches: Patches,
) {
  claim if Strand.grow(root, survey, guides, patches) returns first
      and Strand.grow(root, survey, redrawn, patches) returns second
      and every number in first.guides { identical(redrawn.get(number), guides.get(number)) } {
    identical(first, second)
  }

  if patches.choose_blend(survey.nearest_first) returns chosen
      and weigh(chosen, survey, guides) returns one
      and weigh(chosen, survey, redrawn) returns other
      and every number in chosen { identical(redrawn.get(number), guides.get(number)) } {
    prove every i in 0..chosen.size { identical(one[i], other[i]) }
  }
}

fn weigh(chosen: [Int], survey: Survey, guides: [Guide]) -> List<Influence> {
  claim result.size == chosen.size
  claim every i, number in chosen {
    0 <= number < guides.size and identical(result[i], Influence {
      guide: guides[number],
      share: shares_of(chosen, survey)[i],
    })
  }

  shares = shares_of(chosen, survey)
  List.filled_by(chosen.size, i => Influence { guide: guides[chosen[i]], share: shares[i] })
}

// A guide's weight fades to nothing at the distance of the first guide that was left out, so
// there's no visible step between strands that blend different guides.
fn shares_of(chosen: [Int], survey: Survey) -> List<F64> {
  claim result.size == chosen.size

  cutoff =
    survey.nearest_first.get(chosen.size).map(next => closeness(survey.distances[next])) else 0.0
  weights = chosen.map(number => (closeness(survey.distances[number]) - cutoff).powi(3) + 1e-18)
  total = weights.sum()
  weights.map(weight => weight / total)
}

fn closeness(distance: F64) -> F64 { 1.0 / (distance + 4.0) }

// Halfway between two locks that go round the face can be right through it. A strand that can't be
// pushed neatly aside follows just its main guide.
fn shape(blend: [Influence], main_guide: Guide, root: Root) -> List<Point> {
  claim result.size > 0 and identical(result[0], root.at)
  claim spares_face(result, main_guide, root)

  free = ruffle(blend_paths(blend, root.at), root.quirks)
  path = push_aside(free, root, blend.sum(it => it.guide.clearance * it.share))
  side = blend.filter_map(it => it.guide.course.side()).first()
  (covers, bent, astray) = (covers_face(path), is_bent(free, path, side), is_astray(path, side))
  if not (covers or bent or astray) { return path }

  // The face comes first, and then neatness. A lock may have been drawn over the face on purpose.
  alone = shape_alone(main_guide, root)
  is_alone_better = match (covers, covers_face(alone)) {
    (true, false) => true
    (false, true) => false

    // Otherwise a haircut that kept the lock off the face might leave the blend on it.
    (true, true) if length_to_face(path) < length_to_face(alone) => true
    else => bent or (astray and not is_astray(alone, side))
  }

  if is_alone_better { alone } else { path }
}

// The strand that would grow if this were the only lock.
fn shape_alone(guide: Guide, root: Root) -> List<Point> {
  push_aside(ruffle(guide.follow_from(root.at), root.quirks), root, guide.clearance)
}

pub spec fn spares_face(path: [Point], main_guide: Guide, root: Root) -> Bool {
  opaque

  if covers_face(path) {
    alone = shape_alone(main_guide, root)
    covers_face(alone) and not (length_to_face(path) < length_to_face(alone))
  }
}

// A blend of a fringe and a side lock would hang in the eyes, so a strand goes no further over the
// face than its guides do.
fn push_aside(free: [Point], root: Root, clearance: F64) -> List<Point> {
  claim result.size > 0 and identical(result[0], root.at)

  [root.at] + free[1..].map(at => push_off_face(at, clearance))
}

fn blend_paths(blend: [Influence], root: Point) -> List<Point> {
  var path = List.filled(steps + 1, point(0.0, 0.0))
  for influence in blend {
    for i, here in influence.guide.follow_from(root) { path[i] += here * influence.share }
  }

  path
}

// Mixing colors would make mud, so each strand takes one guide's, with the shares as the odds.
fn pick_dye(blend: [Influence], luck: F64) -> Dye {
  claim any influence in blend { influence.guide.dye == result }

  var left = luck
  for influence in blend {
    left -= influence.share
    if left < 0.0 { return influence.guide.dye }
  }

  blend[0].guide.dye
}

fn is_largest(blend: [Influence], i: Int) -> Bool {
  require 0 <= i < blend.size

  not blend.any(it => it.share > blend[i].share)
}

// Two locks from the same spot can have equal shares, so a strand may have several owners.
fn find_owners(chosen: [Int], blend: [Influence], dye: Dye) -> List<Int> {
  require chosen.size == blend.size

  claim every number: Int {
    result.has(number) == any i, it in chosen {
      it == number and blend[i].guide.dye == dye and is_largest(blend, i)
    }
  }

  List
    .filled_by(blend.size, i => Int(i))
    .filter(i => blend[i].guide.dye == dye and is_largest(blend, i))
    .map(i => chosen[i])
}

fn find_main_guide(chosen: [Int], blend: [Influence]) -> Int {
  require chosen.size == blend.size

  claim any i, it in chosen { it == result and is_largest(blend, i) }

  claim every i, it in chosen {
    if is_largest(blend, i) { it <= result }
  }

  List
      .filled_by(blend.size, i => Int(i))
      .filter(i => is_largest(blend, i))
      .map(i => chosen[i])
      .max()
    else panic("some share is the largest")
}

// Trims a strand a little, and lets its tip stray, so that no two are quite alike.
fn ruffle(path: [Point], quirks: Quirks) -> List<Point> {
  kept = mix(0.86, 0.999, quirks.length)
  stray = point(quirks.stray - 0.5, quirks.weight - 0.5) * 16.0
  List.filled_by(path.size, i => {
    along = F64(i) * kept
    before = along.floor().to_int_clamped(0, steps - 1)
    path[before].mix(path[before + 1], along - F64(before)) + stray * (F64(i) / F64(steps))
  })
}
