// How static and the wind move a strand. A pose is always worked out from the strand at rest, and
// never from the last pose, so nothing drifts, and the style comes back exactly.
import math { tau }
import ./geometry { Point, bearing, mix, polar, turn_between }
import ./strand { Strand }

// `charge` is counted in trips down the slide. `wind` blows to the right, and is about 1 at its
// strongest. `seconds` only makes the hair quiver.
pub data Forces { charge: F64 = 0.0, wind: F64 = 0.0, seconds: F64 = 0.0 }

// How much hair a charge lifts, from 0 to 1. Each trip adds a little less than the one before.
pub fn lift(charge: F64) -> F64 { 1.0 - (-0.5 * charge).exp() }

pub fn pose(strand: Strand, forces: Forces) -> List<Point> {
  claim result.size == strand.path.size
  claim every i in 0..=strand.pinned { identical(result[i], strand.path[i]) }
  claim if forces.charge == 0.0 and forces.wind == 0.0 { identical(result, strand.path) }

  var path = copy strand.path
  if forces.charge == 0.0 and forces.wind == 0.0 { return path }
  var bend = Bend(strand, forces)
  free = F64(path.size - 1 - strand.pinned)
  for i in strand.pinned + 1..path.size {
    segment = strand.path[i] - strand.path[i - 1]
    path[i] = path[i - 1] + bend.next(segment, F64(i - strand.pinned) / free)
  }

  path
}

// Turns a strand's segments, one after another, by the share `rise` of the way to the bearing
// `aim`. `turn` is how far the last segment was from that.
type Bend { aim: F64, rise: F64, wind: F64, quiver: F64, turn: F64 = 0.0 }

fn Bend.new(strand: Strand, forces: Forces) -> Bend {
  quirks = strand.quirks

  // The lightest strands float up first.
  rise = lift(forces.charge).pow(mix(0.3, 3.2, quirks.weight))
  beat = (forces.seconds * mix(1.5, 3.5, quirks.length) + quirks.shade * tau).sin()
  flutter = (forces.seconds * 19.0 + quirks.stray * tau).sin()
  Bend {
    aim: aim_of(strand),
    rise,
    wind: forces.wind,
    quiver: beat * rise * 0.09 + flutter * forces.wind * 0.3,
  }
}

// Like charges repel, so each strand makes for a direction of its own. Loose ones spread all round
// the head, and tied ones fan out from their band.
fn aim_of(strand: Strand) -> F64 {
  outward = bearing(strand.path[strand.pinned])
  stray = strand.quirks.stray - 0.5
  if strand.bundle is none { outward * 1.2 + stray } else { outward + stray * 3.2 }
}

// `along` runs from 0 where the strand is pinned to 1 at its tip. The segment keeps its length.
fn Bend.next(edit self, segment: Point, along: F64) -> Point {
  resting = bearing(segment)

  // Carrying on from the last turn unwinds a curl, where the shortest turn would put a kink in it.
  @turn += turn_between(resting + @turn, @aim)
  droop = 1.0 - (1.0 - @rise) * along * 0.5
  lifted = resting + @turn * @rise * droop
  blown = @wind * lifted.cos() * min(along * 2.5, 1.0)
  polar(lifted + blown + @quiver * along, segment.length_squared().sqrt())
}
