import ./bundle { catches }
import ./charge { Forces }
import ./geometry { distance, point }
import ./hair { Hair }
import ./ideas { Idea }
import ./samples { features, fingerprint, has_clear_face, is_over_face, scribbles, tip_of }
import ./style { Coordinate, Lock, Spot, Style, Tie, TieKind }

const long = Idea.long.style(:tan)
const fringed = Style { ..long, locks: long.locks + [Lock.through([(0, -78), (0, -22)])] }

fn tied(style: Style, x: Coordinate, y: Coordinate, kind: TieKind = :ponytail) -> Style {
  Style { ..style, ties: style.ties + [Tie { at: Spot { x, y }, kind }] }
}

fn count_over_face(style: Style) -> Size {
  Hair.grow(style).strands.count(strand => is_over_face(strand.path))
}

test "a tie above a fringe leaves the face clear, and holds its hair through three trips" {
  expect count_over_face(fringed) == 0 and count_over_face(tied(fringed, 25, -65)) == 0
  hair = Hair.grow(tied(fringed, 25, -65))
  band = hair.bundles[0].top
  expect band.center == Spot { x: 25, y: -65 } and hair.tied_count() == 331
  for i, path in hair.pose(Forces { charge: 3.0 }) {
    if hair.strands[i].bundle is none { continue }
    expect distance(path[band.step], point(25.0, -65.0)) <= F64(band.radius)
    expect tip_of(hair.strands[i]).x > 50.0
  }
}

test "a braid on Bob's forehead, and a tie on Long's, leave the face clear" {
  style = each(tied(Idea.bob.style(:tan), 25, -70, kind: :braid), tied(long, 0, -55))
  expect count_over_face(style) == 0
}

test "a tail that's clear, a tie near an eye, and hair drawn over the face are left as they lie" {
  expect fingerprint(tied(long, 0, -100)) == 2361202773
  expect fingerprint(tied(long, 50, 0)) == 3650607594
  over_face = Style { locks: [Lock.through([(20, -70), (20, 200)])] }
  expect fingerprint(tied(over_face, 20, -70)) == 1489662128
}
