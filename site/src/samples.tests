// Locks that the tests share. The first two mirror each other, and part down the middle.
import ./style { Lock }

pub const left_lock = Lock.through([(-4, -95), (-70, -85), (-112, -20), (-120, 180)], dye: :pink)
pub const right_lock = Lock.through([(4, -95), (70, -85), (112, -20), (120, 180)], dye: :blue)
pub const spike = Lock.through([(0, -90), (0, -200)], dye: :green)
