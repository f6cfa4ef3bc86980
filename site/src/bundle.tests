import ./catching { catches }
import ./geometry { distance, distance_to, nearest }
import ./hair { Hair }
import ./ideas { Idea }
import ./routing { plait_of, route }
import ./samples {
  half_head_band, hanging, left_lock, left_tie, right_braid, right_lock, scribbles, top_band_step,
}
import ./style { Style, TieKind }
import ./tail { plan_bundle }

fn parted_hair(ties: [Tie]) -> Hair { Hair.grow(Style { locks: [left_lock, right_lock], ties }) }

test "a tie gathers the hair on its own side, and leaves the rest as it was" {
  (loose, hair) = (parted_hair([]), parted_hair([left_tie]))
  expect hair.strands.size == 600 and hair.tied_count() == 300
  for i, strand in hair.strands {
    if strand.path[0].x > 0.0 {
      expect strand == loose.strands[i]
    } else {
      expect distance_to(strand.path, point(-118.0, 30.0)) <= half_head_band
    }
  }
}

test "a tie in the air, or on hair that's already tied, makes no bundle" {
  expect parted_hair([Tie { at: Spot { x: 300, y: 0 }, kind: :braid }]).bundles.is_empty()
  expect parted_hair([left_tie, left_tie]).bundles.size == 1
}

test "of two ties on the same hair, the earlier one gets it" {
  lower = Tie { at: Spot { x: -118, y: 60 }, kind: :braid }
  expect parted_hair([left_tie, lower]).bundles.map(it => it.tie) == [left_tie]
  expect parted_hair([lower, left_tie]).bundles.map(it => it.tie) == [lower]
}

const tie_at_100 = Tie { at: Spot { x: 0, y: 100 }, kind: :ponytail }

test "a tie catches hair that passes within 52 of it, and goes on for 14 more" {
  expect catches(tie_at_100, hanging(52.0, 200)) and not catches(tie_at_100, hanging(52.1, 200))
  expect catches(tie_at_100, hanging(0.0, 114)) and not catches(tie_at_100, hanging(0.0, 113))
}

test "a tie needs 20 strands, not counting those out of its reach" {
  far = List.filled(30, hanging(60.0, 200))
  patches = parted_hair([]).patches
  expect plan_bundle(tie_at_100, far + List.filled(19, hanging(0.0, 200)), patches) is none
  expect plan_bundle(tie_at_100, far + List.filled(20, hanging(0.0, 200)), patches) is not none
}

test "a braid has three plaits that cross its middle, and a second band near its tip" {
  hair = parted_hair([right_braid])
  braid = hair.bundles[0]
  expect 110 < braid.end.center.y < 150
  for plait in 0..3 {
    strand = hair.strands.first_where(it => it.bundle == 0 and plait_of(it) == plait)
      else panic("an empty plait")
    offsets = List.filled_by(
      braid.end.step - top_band_step,
      i => strand.path[top_band_step + i].x - braid.spine[i].x,
    )
    expect offsets.any(x => x < 0.0) and offsets.any(x => x > 0.0)
  }
}

test "the curves pass through the bands by themselves, so no strand has a kink" {
  loose = parted_hair([])
  for tie in [left_tie, right_braid] {
    planned = plan_bundle(tie, loose.strands, loose.patches) else panic("nothing was caught")
    expect loose.strands.all(strand => planned.holds(route(planned, strand)))
  }
}

// How far a path's point is from where the two before it were heading.
fn swerve(path: [Point], i: Int) -> F64 { distance(path[i], path[i - 1] * 2.0 - path[i - 2]) }

// Looks for a kink where each tied strand meets its bands, and returns how many it looked at.
fn expect_no_kinks(style: Style) -> Size {
  (loose, hair) = (Hair.grow(Style { ..style, ties: [] }), Hair.grow(style))
  for i, strand in hair.strands {
    bundle = hair.bundles[strand.bundle else continue]

    // On its way in, it swerves hardly more than it did when it was loose.
    own = loose.strands[i].path
    lead = resample(own[..=nearest(own, bundle.top.center.to_point())], top_band_step)
    for step in 2..=top_band_step { expect swerve(strand.path, step) <= swerve(lead, step) + 1.0 }

    // It keeps to its own lane in both bands. A step away, it's still within a band's width of the
    // spine, which a braid's short tuft comes close to.
    lane = (strand.quirks.stray - 0.5) * 1.6
    for band in [bundle.top, bundle.end] {
      across = band.direction.perpendicular() * lane * F64(band.radius)
      expect distance(strand.path[band.step], band.center.to_point() + across) < 1e-6
      for step in [band.step - 1, band.step + 1].filter(it => it >= top_band_step) {
        expect distance(strand.path[step], bundle.spine[step - top_band_step])
          <= 2.0 * F64(band.radius)
      }
    }
  }

  hair.tied_count()
}

test "no strand of a ready-made style has a kink at a band" {
  expect expect_no_kinks(each(Idea.pigtails, Idea.braids).style(:tan)) > 400
}

test "no strand has a kink at a band, wherever a tie or a braid is put" (
  seed: u16,
  place: u8,
  kind: TieKind,
) {
  set_time_limit(120s)
  style = scribbles(seed)
  path = Hair.grow(Style { ..style, ties: [] }).strands[300].path
  tie = Tie { at: Spot.near(path[place % 33]), kind }
  _ = expect_no_kinks(Style { ..style, ties: [tie] + style.ties })
}

test "a band holds what's within its radius" {
  band = Band { center: Spot { x: 10, y: 20 }, radius: 5, step: 1, direction: point(0.0, 1.0) }
  expect band.holds(point(13.0, 24.0)) and not band.holds(point(13.0, 24.1))
}
