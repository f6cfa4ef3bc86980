// Where hair grows. The head is seen from the front, as a circle round the origin, and the scalp is
// the crescent between its outline and the hairline.
import random
import ./geometry { Point, bearing, mix, polar }

pub const head_radius = 100.0

// The roots lie in a loose grid, with columns from ear to ear and rows from the hairline upward.
const columns = 50
const rows = 12
pub const root_count = columns * rows

pub const ear_bearing = 1.52

// Small hands miss, so a stroke may begin this far from the scalp.
const slack = 24.0

pub type Share = F64 where 0.0 <= it <= 1.0

// What sets a strand apart from its neighbors.
pub data Quirks { length: Share, stray: Share, weight: Share, dye: Share, shade: Share }

pub data Root { at: Point, quirks: Quirks }

pub const roots: List<Root> = List.filled_by(root_count, index => make_root(index))

// The build works this out, since a proof can't follow the `sin` that places the roots.
const has_sound_roots: Bool = Set.of(roots.map(root => (root.at.x.bits(), root.at.y.bits()))).size
    == 600
  and roots.all(
    root => hairline(bearing(root.at)) <= root.at.length() <= head_radius and root.at.y < 0.0
  )

// No two strands share a root, and every root is on the scalp.
claim has_sound_roots

// Each pair of roots that are side by side in the grid.
pub const adjacent_roots: List<(Int, Int)> = find_adjacent_roots()

// How far the hairline is from the middle of the head, at a bearing.
pub fn hairline(angle: F64) -> F64 { 55.0 + 35.0 * min(angle.abs() / ear_bearing, 1.0).pow(1.5) }

pub fn is_near_scalp(at: Point) -> Bool {
  angle = bearing(at)
  angle.abs() <= ear_bearing + slack / head_radius
    and hairline(angle) - slack <= at.length() <= head_radius + slack
}

fn make_root(index: Int) -> Root {
  var rng = random.new(index)
  across = (F64(index / rows) + mix(0.15, 0.85, rng.float())) / F64(columns) * 2.0 - 1.0
  up = (F64(index % rows) + mix(0.15, 0.85, rng.float())) / F64(rows)

  // The scalp is deepest at the top of the head, so the columns are closest there.
  angle = ear_bearing * across * (0.6 + 0.4 * across * across)
  Root {
    at: polar(angle, mix(hairline(angle), head_radius, up)),
    quirks: Quirks {
      length: rng.float(),
      stray: rng.float(),
      weight: rng.float(),
      dye: rng.float(),
      shade: rng.float(),
    },
  }
}

fn find_adjacent_roots() -> List<(Int, Int)> {
  var pairs = List<(Int, Int)>()
  for index in 0..root_count {
    if index % rows + 1 < rows { pairs.push((index, index + 1)) }
    if index + rows < root_count { pairs.push((index, index + rows)) }
  }

  pairs
}
