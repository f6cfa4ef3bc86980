import ./geometry { point }
import ./ideas { Idea }
import ./samples { left_lock, left_tie, right_braid, right_lock }

const both = Style { locks: [left_lock, right_lock], ties: [left_tie, right_braid] }

expect add_tie(Style {}, point(0.0, -100.0), :braid) fails Mistake.nothing_to_tie
expect add_tie(both, point(-118.0, 90.0), :ponytail) fails Mistake.nothing_to_tie

expect add_tie(
  Style { ties: List.filled(8, left_tie) },
  point(0.0, 0.0),
  :braid,
) fails Mistake.too_many_ties

expect snip(both, point(0.0, 60.0)) fails Mistake.nothing_to_snip

test "the scissors take a tie before the lock under it" {
  expect snip(both, point(-115.0, 35.0)) == Style { ..both, ties: [right_braid] }
  expect snip(both, point(118.0, 135.0)) == Style { ..both, ties: [left_tie] }
  expect snip(both, point(70.0, -80.0)) == Style { ..both, locks: [left_lock] }
}

test "a tie falls out when its hair has gone" {
  expect without_empty_ties(Style { ..both, locks: [right_lock] }).ties == [right_braid]
}

test "every tie of a ready-made style has hair in it" {
  for idea in Idea.all {
    expect without_empty_ties(idea.style(:tan)) == idea.style(:tan)
  }
}
