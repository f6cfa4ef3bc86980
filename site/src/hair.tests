import random
import ./geometry { distance_to, point, polar }
import ./samples { left_lock, right_lock, spike }
import ./style { Dye, Lock, Spot, TieKind }

test "one lock is enough for a full head, and none leaves it bald" {
  expect Hair.grow(Style {}).strands.is_empty()
  hair = Hair.grow(Style { locks: [spike] })
  expect hair.strands.size == 600 and hair.parting.is_empty()
}

test "locks that sweep apart make a parting, which no strand or color crosses" {
  hair = Hair.grow(Style { locks: [left_lock, right_lock] })
  expect hair.parting.size == 12 and hair.parting.all(at => at.x.abs() < 2.0)
  for strand in hair.strands {
    is_left = strand.path[0].x < 0.0
    expect strand.guides == if is_left { [0] } else { [1] }
    expect strand.dye == if is_left { :pink } else { :blue }
    expect strand.path.all(at => (at.x < 0.0) == is_left)
  }
}

test "strands between a short spike and a long one blend their lengths and colors" {
  short = Lock.through([(-40, -75), (-64, -120)], dye: :pink)
  long = Lock.through([(40, -75), (160, -300)], dye: :blue)
  hair = Hair.grow(Style { locks: [short, long] })
  between = hair.strands.filter(strand => strand.path[0].x.abs() < 5.0)
  expect hair.parting.is_empty()
  expect between.all(strand => strand.guides.size == 2 and 80.0 < path_length(strand.path) < 210.0)
  expect between.any(strand => strand.dye == :pink) and between.any(strand => strand.dye == :blue)
}

test "the same lock drawn twice, and a lock with no length, still grow real strands" {
  dot = Lock.through([(0, -90), (0, -90)])
  for locks in [[spike, spike], [dot, dot], [dot, spike]] {
    expect Hair.grow(Style { locks }).strands.all(strand => strand.path.all(at => at.is_finite()))
  }
}

test "strands between a fringe and a side lock stay out of the eyes" {
  hair = Hair.grow(Style { locks: [left_lock, right_lock, Lock.through([(0, -75), (0, -25)])] })
  for eye in [point(-35.0, 12.0), point(35.0, 12.0)] {
    expect hair.strands.all(strand => distance_to(strand.path, eye) > 17.0)
  }
}

// A child's scribbles: a few crooked locks from anywhere on the scalp, with ties dotted along them.
fn scribbles(seed: u16) -> Style {
  var rng = random.new(seed), scribbled = Style {}
  for _ in 0..rng.between(1, 6) {
    var path: List<Point> = [roots[rng.below(600)].at]
    for i in 0..rng.between(1, 4) {
      path.push(path[i] + polar(rng.float() * 6.3, rng.float() * 150.0))
    }

    scribbled.locks.push(Lock {
      spots: path.map(at => Spot.near(at)),
      dye: Dye.all[scribbled.locks.size],
    })

    if rng.chance(0.5) {
      kind = if rng.chance(0.5) { TieKind.braid } else { TieKind.ponytail }
      scribbled.ties.push(Tie { at: Spot.near(path[1]), kind })
    }
  }

  scribbled
}

test "any scribbles grow real strands, each colored by a guide that it blends" {
  set_time_limit(120s)
  for seed in 0..60 {
    hair = Hair.grow(scribbles(u16(seed)))
    paths = hair.pose(Forces { charge: F64(seed % 7), wind: -0.5 })
    expect paths.size == 600 and paths.all(path => path.all(at => at.length() < 1500.0))
    expect hair.strands.all(strand => strand.guides.any(i => hair.guides[i].dye == strand.dye))
    expect hair.bundles.all(it => it.crossings().all(over => over.to <= it.end.step))
  }
}

test "redrawing the lock on one side of a parting doesn't move a strand on the other" {
  (first, second) = (
    Hair.grow(Style { locks: [left_lock, right_lock] }),
    Hair.grow(Style { locks: [left_lock, Lock.through([(4, -95), (200, -110)])] }),
  )
  on_the_left = List.filled_by(600, i => i).filter(i => roots[i].at.x < -20.0)
  expect on_the_left.size > 150 and on_the_left.all(i => first.strands[i] == second.strands[i])
}
