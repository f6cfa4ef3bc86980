// Which hair a tie catches.
import ./geometry { distance, distance_to, nearest, path_length }
import ./strand { Strand }
import ./style { Tie }

// A tie catches the loose strands that pass this close to it.
const reach = 52.0

// A tie would slip off a thinner wisp than this.
pub const fewest_strands = 20

// A strand slips out unless it goes on this far past a band.
pub const shortest_tail = 14.0

pub fn catches(tie: Tie, strand: Strand) -> Bool {
  // It only catches loose hair that comes within 52 of it.
  claim if result {
    strand.bundle is none and any here in strand.path { distance(here, tie.at.to_point()) <= 52.0 }
  }

  // It catches all such hair, unless that comes within reach too near its tip to be held.
  claim if strand.bundle is none
      and any here in strand.path { (here - tie.at.to_point()).length_squared() <= 52.0 * 52.0 } {
    result or any i, here in strand.path {
      distance(here, tie.at.to_point()) <= 52.0 and not (path_length(strand.path[i..]) >= 14.0)
    }
  } by {
    closest = strand.path[nearest(strand.path, tie.at.to_point())]
    prove (closest - tie.at.to_point()).length_squared() <= 52.0 * 52.0
    prove distance(closest, tie.at.to_point()) <= 52.0
  }

  at = tie.at.to_point()
  strand.bundle is none
    and distance_to(strand.path, at) <= reach
    and path_length(strand.path[nearest(strand.path, at)..]) >= shortest_tail
}
