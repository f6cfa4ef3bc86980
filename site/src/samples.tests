// Locks and ties that the tests share. The first two locks mirror each other, and part down the
// middle.
import random
import ./geometry { Point, polar }
import ./scalp { roots }
import ./style { Dye, Lock, Spot, Style, Tie, TieKind }

pub const left_lock = Lock.through([(-4, -95), (-70, -85), (-112, -20), (-120, 180)], dye: :pink)
pub const right_lock = Lock.through([(4, -95), (70, -85), (112, -20), (120, 180)], dye: :blue)
pub const spike = Lock.through([(0, -90), (0, -200)], dye: :green)

pub const left_arch =
  Lock.through([(-8, -92), (-45, -150), (-120, -170), (-180, -80), (-190, 80)], dye: :pink)

pub const right_arch =
  Lock.through([(8, -92), (45, -150), (120, -170), (180, -80), (190, 80)], dye: :blue)

pub const left_tie = Tie { at: Spot { x: -118, y: 30 }, kind: :ponytail }
pub const right_braid = Tie { at: Spot { x: 118, y: 30 }, kind: :braid }

// A child's scribbles: a few crooked locks from anywhere on the scalp, with ties dotted along them.
pub fn scribbles(seed: u16) -> Style {
  var rng = random.new(seed), scribbled = Style {}
  for _ in 0..rng.between(1, 6) {
    var path: List<Point> = [roots[rng.below(600)].at]
    for i in 0..rng.between(1, 4) {
      path.push(path[i] + polar(rng.float() * 6.3, rng.float() * 150.0))
    }

    scribbled.locks.push(Lock {
      spots: path.map(at => Spot.near(at)),
      dye: Dye.all[scribbled.locks.size],
    })

    if rng.chance(0.5) {
      kind = if rng.chance(0.5) { TieKind.braid } else { TieKind.ponytail }
      scribbled.ties.push(Tie { at: Spot.near(path[1]), kind })
    }
  }

  scribbled
}
