// Locks and ties that the tests share. The first two locks mirror each other, and part down the
// middle.
import ./style { Lock, Spot, Tie }

pub const left_lock = Lock.through([(-4, -95), (-70, -85), (-112, -20), (-120, 180)], dye: :pink)
pub const right_lock = Lock.through([(4, -95), (70, -85), (112, -20), (120, 180)], dye: :blue)
pub const spike = Lock.through([(0, -90), (0, -200)], dye: :green)

pub const left_arch =
  Lock.through([(-8, -92), (-45, -150), (-120, -170), (-180, -80), (-190, 80)], dye: :pink)

pub const right_arch =
  Lock.through([(8, -92), (45, -150), (120, -170), (180, -80), (190, 80)], dye: :blue)

pub const left_tie = Tie { at: Spot { x: -118, y: 30 }, kind: :ponytail }
pub const right_braid = Tie { at: Spot { x: 118, y: 30 }, kind: :braid }
