// A cut end, on its way to the ground. It's only for show, and is no part of the hair or the style.
import ./geometry { Point, ease, mix, point }
import ./scalp { Quirks }
import ./style { Dye }

const fall_seconds = 1.4
const gravity = 520.0

// `path` is where it lay when it was cut, `age` seconds ago.
pub data Clipping { path: List<Point>, dye: Dye, quirks: Quirks, age: F64 = 0.0 }

pub fn Clipping.is_gone(self) -> Bool { @age >= fall_seconds }

pub fn Clipping.opacity(self) -> F64 { 1.0 - ease(@age, fall_seconds * 0.3, fall_seconds) }

// Heavy ones fall faster, and they all drift apart a little.
pub fn Clipping.fallen(self) -> List<Point> {
  drift = (@quirks.stray - 0.5) * 50.0 * @age
  drop = gravity * mix(0.6, 1.0, @quirks.weight) * @age * @age / 2.0
  @path.map(at => at + point(drift, drop))
}
