// Whether a blended strand looks combed where it passes the face. These limits are about as tight
// as they can be, while Bob and Braids keep their shapes.
import ./face { cheek_edge, eye_level }
import ./geometry { Point, distance }
import ./guide { Side }
import ./scalp { head_radius }

// Hair that's pushed any further off the face traces its outline.
const longest_push = 31.0

// Hair that crosses the forehead has further to go round, so it traces more of it.
const longest_push_across = 8.0

// Whether pushing a strand off the face, from `free` to `pushed`, made a ring or a sharp corner.
pub fn is_bent(free: [Point], pushed: [Point], side: Side?) -> Bool {
  require free.size == pushed.size

  longest = if outward(pushed[0], side) < 0.0 { longest_push_across } else { longest_push }
  for i in 1..pushed.size {
    if distance(free[i], pushed[i]) > longest { return true }
    if i < 3 or free[i - 2..=i] == pushed[i - 2..=i] { continue }

    // It turns by more than a right angle, and not just in a wobble that's too small to see.
    if (pushed[i - 1] - pushed[i - 2]).dot(pushed[i] - pushed[i - 1]) < -0.1 { return true }
  }

  false
}

// Whether a strand lies on the face below the eyes, other than down the side that its locks go to.
pub fn is_astray(path: [Point], side: Side?) -> Bool {
  path.any(at => at.y > eye_level and outward(at, side) < cheek_edge and at.length() < head_radius)
}

// How far a point is from the middle toward this side, or else toward its own.
fn outward(at: Point, side: Side?) -> F64 {
  match side {
    some(:left) => -at.x
    some(:right) => at.x
    none => at.x.abs()
  }
}
