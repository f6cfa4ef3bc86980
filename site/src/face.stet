// The face that hair has to stay off: its features, the oval round them, and its width.
import ./geometry { Point, direction_of, distance, point }
import ./scalp { head_radius }

pub const eye_level = 12.0
const eye = point(35.0, eye_level)
pub const nose = point(0.0, 36.0)
const mouth = point(0.0, 65.0)
pub const chin = point(0.0, head_radius)
const features = [point(-eye.x, eye.y), eye, nose, mouth, chin]

// Loose hair is pushed out of this oval, which goes round the eyes, the nose and the mouth.
const oval_center = point(0.0, 26.0)
const oval_radii = point(84.0, 70.0)

// These three are measured sideways from the middle of the face. Below the eyes, a blended strand
// that's any nearer than this is on a cheek.
pub const cheek_edge = 48.0

// A lock that comes down this far out has fallen beside the face.
pub const beside_face = 50.0

// The inner edge of a brushed tail should hang here.
pub const brushed_tail_edge = 72.0

// Hair covers a feature if it comes this close.
pub const covering = 14.0

// The eyes are drawn larger than that, so hair looks better this far off.
const room = 20.0

// A tie that's any nearer than this was put on the face on purpose.
const least_tie_distance = 60.0

pub fn is_away_from_face(tie: Point) -> Bool {
  features.all(feature => distance(feature, tie) >= least_tie_distance)
}

// How far a point is from the middle of the face, where 1 is the edge of the oval.
pub fn face_clearance(at: Point) -> F64 {
  (at - oval_center).over(oval_radii).length_squared().sqrt()
}

// Moves a point away from the middle of the face, until it has the given clearance.
pub fn push_off_face(at: Point, clearance: F64) -> Point {
  now = face_clearance(at)
  if 0.0 < now < clearance { oval_center + (at - oval_center) * (clearance / now) } else { at }
}

// Where a path passes a feature. `along` is counted in its points, and `offset` is from the
// feature.
pub data Pass { along: F64, offset: Point, gap: F64 }

// Where a path comes closest to a feature, unless it leaves them all room.
pub fn closest_pass(path: [Point]) -> Pass? {
  var closest: Pass? = none
  for i in 1..path.size {
    (from, to) = (path[i - 1], path[i])

    // Most hair is well beside the eyes or above them.
    if min(from.x, to.x) > eye.x + room or max(from.x, to.x) < -eye.x - room { continue }
    if max(from.y, to.y) < eye.y - room { continue }
    for feature in features {
      share = share_nearest(from, to, feature)
      at = from.mix(to, share)
      gap = distance(at, feature)
      if gap < (closest?.gap else room) {
        closest = Pass { along: F64(i - 1) + share, offset: at - feature, gap }
      }
    }
  }

  closest
}

pub fn covers_face(path: [Point]) -> Bool {
  closest_pass(path) is some(pass) and pass.gap <= covering
}

pub fn leaves_room(path: [Point]) -> Bool { closest_pass(path) is none }

// How much of a path there is before it covers the face, which is infinite if it never does.
pub fn length_to_face(path: [Point]) -> F64 {
  var walked = 0.0
  for i in 1..path.size {
    (from, to) = (path[i - 1], path[i])
    if features.filter_map(it => length_to_feature(from, to, it)).min() is some(length) {
      return walked + length
    }

    walked += distance(from, to)
  }

  F64.infinity()
}

fn length_to_feature(from: Point, to: Point, feature: Point) -> F64? {
  if distance(from.mix(to, share_nearest(from, to, feature)), feature) > covering { return none }
  ahead = direction_of(to - from) else return 0.0
  (along, aside) = ((feature - from).dot(ahead), (feature - from).dot(ahead.perpendicular()))
  along - max(covering * covering - aside * aside, 0.0).sqrt()
}

// How far along a stretch it's nearest to `target`, from 0 to 1.
fn share_nearest(from: Point, to: Point, target: Point) -> F64 {
  span = (to - from).length_squared()
  if span > 0.0 { ((target - from).dot(to - from) / span).clamp(0.0, 1.0) } else { 0.0 }
}
