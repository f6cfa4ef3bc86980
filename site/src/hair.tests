import ./geometry { distance_to, point }
import ./samples { left_lock, right_lock, spike }
import ./style { Lock }

test "one lock is enough for a full head, and none leaves it bald" {
  expect Hair.grow(Style {}).strands.is_empty()
  hair = Hair.grow(Style { locks: [spike] })
  expect hair.strands.size == 600 and hair.parting.is_empty()
}

test "locks that sweep apart make a parting, which no strand or color crosses" {
  hair = Hair.grow(Style { locks: [left_lock, right_lock] })
  expect hair.parting.size == 12 and hair.parting.all(at => at.x.abs() < 2.0)
  for strand in hair.strands {
    is_left = strand.path[0].x < 0.0
    expect strand.guides == if is_left { [0] } else { [1] }
    expect strand.dye == if is_left { :pink } else { :blue }
    expect strand.path.all(at => (at.x < 0.0) == is_left)
  }
}

test "strands between a short spike and a long one blend their lengths and colors" {
  short = Lock.through([(-40, -75), (-64, -120)], dye: :pink)
  long = Lock.through([(40, -75), (160, -300)], dye: :blue)
  hair = Hair.grow(Style { locks: [short, long] })
  between = hair.strands.filter(strand => strand.path[0].x.abs() < 5.0)
  expect hair.parting.is_empty()
  expect between.all(strand => strand.guides.size == 2 and 80.0 < path_length(strand.path) < 210.0)
  expect between.any(strand => strand.dye == :pink) and between.any(strand => strand.dye == :blue)
}

test "the same lock drawn twice, and a lock with no length, still grow real strands" {
  dot = Lock.through([(0, -90), (0, -90)])
  for locks in [[spike, spike], [dot, dot], [dot, spike]] {
    expect Hair.grow(Style { locks }).strands.all(strand => strand.path.all(at => at.is_finite()))
  }
}

test "strands between a fringe and a side lock stay out of the eyes" {
  hair = Hair.grow(Style { locks: [left_lock, right_lock, Lock.through([(0, -75), (0, -25)])] })
  for eye in [point(-35.0, 12.0), point(35.0, 12.0)] {
    expect hair.strands.all(strand => distance_to(strand.path, eye) > 17.0)
  }
}
