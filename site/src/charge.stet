// How static and the wind move a strand. A pose is always worked out from the strand at rest, and
// never from the last pose, so nothing drifts, and the style comes back exactly.
import math { tau }
import ./geometry { Point, bearing, mix, polar, turn_between }
import ./strand { Strand }

// `charge` is counted in trips down the slide. `wind` blows to the right, and is about 1 at its
// strongest. `seconds` only makes the hair quiver.
pub data Forces { charge: F64 = 0.0, wind: F64 = 0.0, seconds: F64 = 0.0 }

// How much hair a charge lifts, from 0 to 1. Each trip adds a little less than the one before.
pub fn lift(charge: F64) -> F64 { 1.0 - (-0.5 * charge).exp() }

pub fn pose(strand: Strand, forces: Forces) -> List<Point> {
  claim result.size == strand.path.size
  claim every i in 0..=strand.pinned { identical(result[i], strand.path[i]) }
  claim if forces.charge == 0.0 and forces.wind == 0.0 { identical(result, strand.path) }

  var path = copy strand.path
  if forces.charge == 0.0 and forces.wind == 0.0 { return path }
  bend = Bend(strand, forces)
  free = F64(path.size - 1 - strand.pinned)
  for i in strand.pinned + 1..path.size {
    segment = strand.path[i] - strand.path[i - 1]
    path[i] = path[i - 1] + bend.apply(segment, F64(i - strand.pinned) / free)
  }

  path
}

// Turns each of a strand's segments by the share `rise` of the way to where the static pushes it.
// `course` is the bearing of the whole strand at rest, and `swing` is how far that has to turn.
type Bend { course: F64, swing: F64, rise: F64, wind: F64, quiver: F64, phase: F64 }

fn Bend.new(strand: Strand, forces: Forces) -> Bend {
  (free, quirks) = (strand.path[strand.pinned..], strand.quirks)
  course = bearing(free[free.size - 1] - free[0])

  // It swings out by the side of the head that it hangs on, even if across the face would be
  // shorter.
  (side, outward) = (bearing(free[free.size / 2]), bearing(free[0]))
  swing = turn_between(course, side) + turn_between(side, outward) + fan_of(strand, outward)

  // The lightest strands float up first.
  rise = lift(forces.charge).pow(mix(0.3, 3.0, quirks.weight))
  phase = quirks.shade * tau
  beat = (forces.seconds * mix(1.5, 3.5, quirks.length) + phase).sin()
  flutter = (forces.seconds * 19.0 + phase).sin()
  quiver = beat * rise * 0.09 + flutter * forces.wind * 0.3
  Bend { course, swing, rise, wind: forces.wind, quiver, phase }
}

// Like charges repel, so each strand makes for a direction of its own, this far from straight out.
// Loose ones spread all round the head, and tied ones fan out from their band.
fn fan_of(strand: Strand, outward: F64) -> F64 {
  stray = strand.quirks.stray - 0.5
  if strand.bundle is none { outward * 0.2 + stray * 1.3 } else { stray * 3.2 }
}

// `along` runs from 0 where the strand is pinned to 1 at its tip. The segment keeps its length.
fn Bend.apply(self, segment: Point, along: F64) -> Point {
  resting = bearing(segment)
  droop = 1.0 - (1.0 - @rise) * along * 0.5
  lifted = resting + (turn_between(resting, @course) + @swing) * @rise * droop
  frizz = (along * 26.0 + @phase).sin() * @rise * along * 0.45
  blown = @wind * lifted.cos() * min(along * 2.5, 1.0)
  polar(lifted + frizz + blown + @quiver * along, segment.length_squared().sqrt())
}
