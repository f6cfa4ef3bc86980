// The parts of the face that a tie's hair has to stay off.
import ./geometry { Point, distance, point }

pub const nose = point(0.0, 36.0)

// The eyes, the nose, the mouth and the chin.
const features = [point(-35.0, 12.0), point(35.0, 12.0), nose, point(0.0, 65.0), point(0.0, 100.0)]

// Hair covers a feature if it comes this close.
pub const covering = 14.0

// A tie that's any nearer than this was put on the face on purpose.
const least_tie_distance = 60.0

pub fn is_away_from_face(tie: Point) -> Bool {
  features.all(feature => distance(feature, tie) >= least_tie_distance)
}

// Where a path passes a feature. `along` is counted in its points, and `offset` is from the
// feature.
pub data Pass { along: F64, offset: Point }

// The first place where a path comes within `room` of a feature.
pub fn find_pass(path: [Point], room: F64) -> Pass? {
  for i in 1..path.size {
    (from, to) = (path[i - 1], path[i])

    // Most hair is well beside the face or above it.
    if min(from.x, to.x) > 35.0 + room or max(from.x, to.x) < -35.0 - room { continue }
    if max(from.y, to.y) < 12.0 - room { continue }
    for feature in features {
      share = share_nearest(from, to, feature)
      offset = from.mix(to, share) - feature
      if offset.length_squared() <= room * room {
        return Pass { along: F64(i - 1) + share, offset }
      }
    }
  }

  none
}

pub fn covers_face(path: [Point]) -> Bool { find_pass(path, covering) is not none }

// How far along a stretch it's nearest to `target`, from 0 to 1.
fn share_nearest(from: Point, to: Point, target: Point) -> F64 {
  span = (to - from).length_squared()
  if span > 0.0 { ((target - from).dot(to - from) / span).clamp(0.0, 1.0) } else { 0.0 }
}
