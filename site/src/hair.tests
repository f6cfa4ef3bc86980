import ./geometry { bearing, distance_to, nearest, point, polar }
import ./layers { crossings_of }
import ./samples {
  has_clear_face, left_arch, left_lock, long, right_arch, right_lock, scribbles, spike, tip_of,
  with_tie,
}
import ./style { Dye, Lock, Spot, TieKind }

test "one lock is enough for a full head, and none leaves it bald" {
  expect Hair.grow(Style {}).strands.is_empty()
  hair = Hair.grow(Style { locks: [spike] })
  expect hair.strands.size == 600 and hair.parting.is_empty()
}

test "locks that sweep apart make a parting, which no strand or color crosses" {
  hair = Hair.grow(Style { locks: [left_lock, right_lock] })
  expect hair.parting.size == 12 and hair.parting.all(at => at.x.abs() < 2.0)
  for strand in hair.strands {
    is_left = strand.path[0].x < 0.0
    expect strand.guides == if is_left { [0] } else { [1] }
    expect strand.dye == if is_left { :pink } else { :blue }
    expect strand.path.all(at => (at.x < 0.0) == is_left)
  }
}

test "strands between a short spike and a long one blend their lengths and colors" {
  short = Lock.through([(-40, -75), (-64, -120)], dye: :pink)
  tall = Lock.through([(40, -75), (160, -300)], dye: :blue)
  hair = Hair.grow(Style { locks: [short, tall] })
  between = hair.strands.filter(strand => strand.path[0].x.abs() < 5.0)
  expect hair.parting.is_empty()
  expect between.all(strand => strand.guides.size == 2 and 80.0 < path_length(strand.path) < 210.0)
  expect between.any(strand => strand.dye == :pink) and between.any(strand => strand.dye == :blue)
}

test "spikes in a row are neighbors only of the ones beside them" {
  locks = [-80, -40, 0, 40, 80].map(x => {
    start = polar(F64(x).to_radians(), 90.0)
    Lock { spots: [Spot.near(start), Spot.near(start * 2.0)], dye: :brown }
  })

  hair = Hair.grow(Style { locks })
  for a in 0..5 {
    for b in 0..5 {
      expect hair.patches.are_neighbors(a, b) == ((a - b).abs() <= 1)
    }
  }

  // Each root is in the patch of the spike that's nearest round the head.
  for strand in hair.strands {
    expect (bearing(strand.path[0]).to_degrees() - F64(strand.guides[0] * 40 - 80)).abs() < 20.5
  }
}

test "the same lock drawn twice, and a lock with no length, still grow real strands" {
  dot = Lock.through([(0, -90), (0, -90)])
  for locks in [[spike, spike], [dot, dot], [dot, spike]] {
    expect Hair.grow(Style { locks }).strands.all(strand => strand.path.all(at => at.is_finite()))
  }
}

test "strands between a fringe and a side lock stay out of the eyes" {
  hair = Hair.grow(Style { locks: [left_lock, right_lock, Lock.through([(0, -75), (0, -25)])] })
  for eye in [point(-35.0, 12.0), point(35.0, 12.0)] {
    expect hair.strands.all(strand => distance_to(strand.path, eye) > 17.0)
  }
}

test "any scribbles grow real strands, each colored by a guide that it blends" {
  set_time_limit(120s)
  for seed in 0..60 {
    hair = Hair.grow(scribbles(u16(seed)))
    paths = hair.pose(Forces { charge: F64(seed % 7), wind: -0.5 })
    expect paths.size == 600 and paths.all(path => path.all(at => at.length() < 1500.0))
    expect hair.strands.all(strand => strand.guides.any(i => hair.guides[i].dye == strand.dye))
    expect hair.bundles.all(it => crossings_of(it).all(over => over.to <= it.end.step))
  }
}

test "redrawing the lock on one side of a parting doesn't move a strand on the other" {
  (first, second) = (
    Hair.grow(Style { locks: [left_lock, right_lock] }),
    Hair.grow(Style { locks: [left_lock, Lock.through([(4, -95), (200, -110)])] }),
  )
  on_the_left = List.filled_by(600, i => i).filter(i => roots[i].at.x < -20.0)
  expect on_the_left.size > 150 and on_the_left.all(i => first.strands[i] == second.strands[i])
}

test "two arches are parted, and each side follows its own" {
  hair = Hair.grow(Style { locks: [left_arch, right_arch] })
  expect hair.parting.size == 12 and hair.strands.size == 600 and has_clear_face(hair)
  for strand in hair.strands {
    is_left = strand.path[0].x < 0.0
    expect strand.dye == if is_left { :pink } else { :blue }
    expect (tip_of(strand).x < 0.0) == is_left
  }

  for dye in [Dye.pink, :blue] {
    expect hair.strands.any(strand => strand.dye == dye and strand.path.any(at => at.y < -140.0))
  }
}

test "two arches from the same spot each get their own side of the head" {
  locks = [left_arch, right_arch].map(arch => Lock {
    ..arch,
    spots: [Spot { x: 0, y: -92 }] + arch.spots[1..],
  })

  hair = Hair.grow(Style { locks })
  expect hair.strands.count(strand => (strand.dye == :pink) == (strand.path[0].x < 0.0)) == 600
  expect hair.parting.size == 12 and has_clear_face(hair)
}

test "a flat lock is parted from an arch" {
  flat = Lock.through([(-5, -96), (-60, -100), (-105, -78), (-135, -30), (-140, 150)], dye: :pink)
  arch = Lock.through([(10, -92), (45, -142), (120, -152), (155, -32), (160, 150)], dye: :blue)
  hair = Hair.grow(Style { locks: [flat, arch] })
  expect not hair.parting.is_empty() and has_clear_face(hair)
  expect hair.strands.all(strand => strand.guides.size == 1)
}

test "a tie on each arch holds just that arch's hair, through three trips" {
  ties = [Spot { x: -180, y: -60 }, Spot { x: 180, y: -60 }].map(at => Tie { at, kind: :ponytail })
  hair = Hair.grow(Style { locks: [left_arch, right_arch], ties })
  paths = hair.pose(Forces { charge: 3.0 })
  expect hair.bundles.size == 2 and paths.size == 600
  for i, strand in hair.strands {
    number = strand.bundle else continue
    expect strand.dye == [Dye.pink, :blue][number]
    expect distance_to(paths[i], ties[number].at.to_point()) <= F64(hair.bundles[number].top.radius)
  }
}

fn expect_blended(pink: Lock, blue: Lock) {
  hair = Hair.grow(Style { locks: [pink, blue] })
  between = hair.strands.filter(strand => strand.path[0].x.abs() < 30.0)
  expect hair.parting.is_empty() and between.all(strand => strand.guides.size == 2)
  expect between.any(strand => strand.dye == :pink) and between.any(strand => strand.dye == :blue)
}

test "arches that fall the same way blend" {
  expect_blended(
    Lock.through([(-40, -85), (-20, -150), (70, -180), (170, -100), (190, 80)], dye: :pink),
    Lock.through([(30, -88), (60, -135), (115, -135), (150, -50), (150, 120)], dye: :blue),
  )
}

test "straight spikes that fan out blend" {
  expect_blended(
    Lock.through([(-30, -85), (-60, -170)], dye: :pink),
    Lock.through([(30, -85), (60, -170)], dye: :blue),
  )
}

test "a spike is parted from a fringe, whichever was drawn first" {
  fringe = Lock.through([(0, -70), (0, -22)])
  hair = Hair.grow(Style { locks: each([spike, fringe], [fringe, spike]) })
  expect not hair.parting.is_empty() and hair.strands.all(strand => strand.guides.size == 1)
  expect hair.strands.any(it => it.dye == :green) and hair.strands.any(it => it.dye == :brown)
}

test "arches are parted from a fringe" {
  hair = Hair.grow(Style { locks: [left_arch, right_arch, Lock.through([(0, -70), (0, -22)])] })
  fringe = hair.strands.filter(strand => strand.guides.has(2))
  expect fringe.size > 100 and fringe.all(strand => strand.guides == [2])
}

// A lock that falls beside the head, whether it lies flat, arches, or first leans the other way.
type Start = Int where 10 <= it <= 50
type Lean = Int where -70 <= it <= 70
type Rise = Int where 0 <= it <= 170
type Width = Int where 115 <= it <= 230
type Drop = Int where 0 <= it <= 250
data Arch { start: Start, lean: Lean, rise: Rise, width: Width, drop: Drop }

fn Arch.falling_right(self, from: Int) -> Lock {
  peak = -88 - @rise
  Lock.through(
    [
      (from, -88),
      (from + @lean, peak),
      (@width * 3 / 4, peak),
      (@width, -50),
      (@width, @drop - 50),
    ],
    dye: :blue,
  )
}

// The same lock on the other side of the head, in a color that tells the two apart.
fn pink_twin(lock: Lock) -> Lock { Lock { ..lock.mirrored(), dye: :pink } }

test "any locks that fall to opposite sides are parted, and leave the face clear" (
  left: Arch,
  right: Arch,
) {
  set_time_limit(120s)
  locks = [pink_twin(left.falling_right(left.start)), right.falling_right(right.start)]
  hair = Hair.grow(Style { locks })
  expect not hair.parting.is_empty()
  for strand in hair.strands {
    expect (strand.guides, strand.dye)
      == if tip_of(strand).x < 0.0 { ([0], :pink) } else { ([1], :blue) }
  }

  expect has_clear_face(hair)
}

test "any locks that fall to the same side blend" (far: Arch, near: Arch) {
  set_time_limit(120s)
  hair = Hair.grow(Style { locks: [far.falling_right(-50), near.falling_right(near.start)] })
  expect hair.parting.is_empty() and hair.strands.all(strand => strand.guides.size == 2)
}

type CrownX = Int where -10 <= it <= 10
type CrownY = Int where -104 <= it <= -80
data Crown { x: CrownX, y: CrownY }

fn Arch.falling_right_from(self, crown: Crown) -> Lock {
  lock = @falling_right(crown.x)
  Lock { ..lock, spots: [Spot { x: crown.x, y: crown.y }] + lock.spots[1..] }
}

test "each side of the head follows its own lock, wherever on the crown they start" (
  left: Arch,
  left_start: Crown,
  right: Arch,
  right_start: Crown,
) {
  set_time_limit(120s)
  locks = [pink_twin(left.falling_right_from(left_start)), right.falling_right_from(right_start)]
  hair = Hair.grow(Style { locks })
  sides = hair.strands.filter(strand => strand.path[0].x.abs() > 50.0)
  expect sides.count(strand => (tip_of(strand).x < 0.0) != (strand.path[0].x < 0.0)) == 0
  expect not hair.parting.is_empty() and has_clear_face(hair)
}

test "a tie on the parting sends its tail down one side, and not over the face" {
  hair = Hair.grow(with_tie(long, 0, -100, kind: each(TieKind.ponytail, TieKind.braid)))
  expect hair.strands.any(it => it.bundle == 0 and it.guides == [0])
  expect hair.strands.any(it => it.bundle == 0 and it.guides == [1])
  expect has_clear_face(hair)
}

test "a tie between locks that stick out both ways doesn't shrink them to a stub" {
  right = Lock.through([(4, -95), (100, -110), (280, -110)])
  tie = Tie { at: Spot { x: 0, y: -100 }, kind: :ponytail }
  hair = Hair.grow(Style { locks: [pink_twin(right), right], ties: [tie] })
  expect path_length(hair.bundles[0].spine) > 200.0
}

test "a tie on any parting has a tail that falls to a side, no shorter than all that it caught" (
  left: Arch,
  right: Arch,
  at: Crown,
  kind: TieKind,
) {
  set_time_limit(120s)
  locks = [pink_twin(left.falling_right(left.start)), right.falling_right(right.start)]
  tie = Tie { at: Spot { x: at.x, y: at.y }, kind }
  spine = Hair.grow(Style { locks, ties: [tie] }).bundles[0].spine
  expect spine[spine.size - 1].x.abs() >= 50.0
  caught = Hair.grow(Style { locks }).strands.filter(strand => catches(tie, strand))
  tails = caught.map(it => path_length(it.path[nearest(it.path, tie.at.to_point())..]))
  expect tails.any(tail => tail <= path_length(spine))
}

test "a tie that catches both sides of a parting goes the way of the side that it has more of" {
  x = each(-25, 25)
  tie = Tie { at: Spot { x, y: -100 }, kind: :ponytail }
  hair = Hair.grow(Style { locks: [left_lock, right_lock], ties: [tie] })
  tied = hair.strands.filter(strand => strand.bundle == 0)
  expect tied.any(it => it.dye == :pink) and tied.any(it => it.dye == :blue)
  expect tied.all(strand => (tip_of(strand).x < 0.0) == (x < 0))
}

test "locks drawn straight down from the temples leave the face clear" {
  right = Lock.through([(80, -50), (80, each(58, 200))])
  expect has_clear_face(Hair.grow(Style { locks: [pink_twin(right), right] }))
}

// A lock that's drawn down from the scalp, and may bend at the height of the eyes.
type Beside = Int where 72 <= it <= 130
type Tip = Int where 30 <= it <= 280
data Hanging { root: u16, bend: Beside, end: Beside, tip: Tip, is_left: Bool }
type Hangings = List<Hanging> where 1 <= it.size <= 3

fn Hanging.lock(self) -> Lock {
  // The last 100 roots are the ones beside the right temple.
  start = Spot.near(roots[599 - Int(@root % 100)].at)
  lock = Lock.through([(start.x, start.y), (@bend, 10), (@end, @tip)])
  if @is_left { pink_twin(lock) } else { lock }
}

test "any locks that hang beside the face leave it clear" (drawn: Hangings) {
  set_time_limit(120s)
  expect has_clear_face(Hair.grow(Style { locks: drawn.map(it => it.lock()) }))
}

test "hair that's combed to one ear goes over the crown, and not under the chin" {
  lock = Lock.through([(99, 15), each((130, 200), (200, 15))])
  hair = Hair.grow(Style { locks: [lock] })
  expect has_clear_face(hair)
    and hair.strands.all(it => it.path.all(at => at.x > 0.0 or at.y < 60.0))
}

test "a short lock from an ear to the cheek leaves the face clear" {
  right = Lock.through(each([(102, 15), (92, 39)], [(116, 22), (71, 49)]))
  expect has_clear_face(Hair.grow(Style { locks: each([right], [pink_twin(right), right]) }))
}

fn stays_off_face(lock: Lock) -> Bool {
  Guide(lock).clearance >= 0.9 and distance_to(Guide(lock).path, point(0.0, 100.0)) >= 40.0
}

test "scribbles that stay off the face grow no hair across it" {
  set_time_limit(120s)
  styles = List.filled_by(500, seed => Style { locks: scribbles(u16(seed)).locks })
  clear = styles.filter(style => style.locks.all(lock => stays_off_face(lock)))
  expect clear.size > 100 and clear.all(style => has_clear_face(Hair.grow(style)))
}
