import ./hair { Hair }
import ./samples { left_lock, left_tie, right_braid, right_lock }
import ./scalp { roots }
import ./style { Style }

fn tied(ties: [Tie]) -> Hair { Hair.grow(Style { locks: [left_lock, right_lock], ties }) }

test "a tie gathers the hair on its own side, and leaves the rest as it was" {
  (loose, hair) = (tied([]), tied([left_tie]))
  expect hair.strands.size == 600 and hair.tied_count() == 300
  for i, strand in hair.strands {
    if strand.path[0].x > 0.0 {
      expect strand == loose.strands[i]
    } else {
      expect distance_to(strand.path, point(-118.0, 30.0)) <= 14.0
    }
  }
}

test "a tie in the air, or on hair that's already tied, makes no bundle" {
  expect tied([Tie { at: Spot { x: 300, y: 0 }, kind: :braid }]).bundles.is_empty()
  expect tied([left_tie, left_tie]).bundles.size == 1
}

// A loose strand that hangs straight down from (x, 0), with a point at each whole number.
fn hanging(x: F64, length: Size) -> Strand {
  path = List.filled_by(length + 1, y => point(x, F64(y)))
  Strand { path, guides: [0], dye: :brown, quirks: roots[0].quirks }
}

const tie_at_100 = Tie { at: Spot { x: 0, y: 100 }, kind: :ponytail }

test "a tie catches hair that passes within 52 of it, and goes on for 14 more" {
  expect catches(tie_at_100, hanging(52.0, 200)) and not catches(tie_at_100, hanging(52.1, 200))
  expect catches(tie_at_100, hanging(0.0, 114)) and not catches(tie_at_100, hanging(0.0, 113))
}

test "a tie needs 20 strands, not counting those out of its reach" {
  far = List.filled(30, hanging(60.0, 200))
  expect Bundle.plan(tie_at_100, far + List.filled(19, hanging(0.0, 200))) is none
  expect Bundle.plan(tie_at_100, far + List.filled(20, hanging(0.0, 200))) is not none
}

test "a braid has three plaits that cross its middle, and a second band near its tip" {
  hair = tied([right_braid])
  braid = hair.bundles[0]
  expect 110 < braid.end.center.y < 150
  for plait in 0..3 {
    strand = hair.strands.first_where(it => it.bundle == 0 and plait_of(it) == plait)
      else panic("an empty plait")
    offsets = List.filled_by(
      braid.end.step - lead_steps,
      i => strand.path[lead_steps + i].x - braid.spine[i].x,
    )
    expect offsets.any(x => x < 0.0) and offsets.any(x => x > 0.0)
  }
}

test "the curves pass through the bands by themselves, so no strand has a kink" {
  loose = tied([])
  for tie in [left_tie, right_braid] {
    planned = Bundle.plan(tie, loose.strands) else panic("nothing was caught")
    expect loose.strands.all(strand => planned.holds(planned.route(strand)))
  }
}

test "a band holds what's within its radius" {
  band = Band { center: Spot { x: 10, y: 20 }, radius: 5, step: 1, direction: point(0.0, 1.0) }
  expect band.holds(point(13.0, 24.0)) and not band.holds(point(13.0, 24.1))
}
