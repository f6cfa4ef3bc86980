// A line that someone is drawing, which becomes a lock if it touches the scalp at either end.
import ./geometry { Point, distance, path_length }
import ./scalp { is_near_scalp }
import ./style { Dye, Lock, Mistake, Spot, max_lock_spots }

// Ignoring smaller moves than this steadies a shaky hand.
const least_move = 7.0

const shortest_lock = 18.0
const longest_lock = 620.0

pub type Stroke { pub readonly path: List<Point> } where 1 <= path.size <= max_lock_spots

pub fn Stroke.new(start: Point) -> Stroke { Stroke { path: [start] } }

fn Stroke.tip(self) -> Point { @path[@path.size - 1] }

pub fn Stroke.extend(edit self, to: Point) {
  gap = distance(@tip(), to)
  step = min(gap, longest_lock - path_length(@path))
  if step >= least_move and @path.size < max_lock_spots { @path.push(@tip().mix(to, step / gap)) }
}

pub fn Stroke.to_lock(self, dye: Dye) -> Lock {
  var spots = @path.map(at => Spot.near(at))
  if not is_near_scalp(@path[0]) {
    if not is_near_scalp(@tip()) { fail Mistake.off_scalp }
    spots.reverse()
  }

  if path_length(@path) < shortest_lock { fail Mistake.too_short }
  Lock { spots, dye }
}
