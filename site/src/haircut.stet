// Cutting along a line. A style keeps the lengths that were left and not the line, so hair stays
// cut wherever it's moved to, and any number of cuts take no more room than one.
import ./geometry { Point, first_crossing, path_length }
import ./guide { dotted_line }
import ./hair { Hair }
import ./style { Length, Lock, Mistake, Style, in_units, length_left, stubble }

pub fn cut_along(style: Style, line: [Point]) -> Style {
  hair = Hair.grow(style)
  lengths = hair.strands.map(strand => left_by(line, strand.path))
  locks = style.locks.map(lock => cut_lock(lock, line, lengths))
  if locks == style.locks { fail why_not(hair, line) }
  Style { ..style, locks }
}

// What a cut leaves of a path, or none if it takes nothing off.
fn left_by(line: [Point], path: [Point]) -> Length? {
  length = length_left(try first_crossing(path, line))
  if in_units(length) < path_length(path) { length } else { none }
}

fn cut_lock(lock: Lock, line: [Point], lengths: [Length?]) -> Lock {
  var cut = copy lock
  if left_by(line, dotted_line(lock)) is some(length) { cut.dotted = length }
  if lengths.any(length => length is not none) {
    cut.haircut = List.filled_by(lengths.size, root => shorter(lengths[root], lock.length_at(root)))
  }

  cut
}

fn shorter(one: Length?, other: Length?) -> Length? {
  if (one, other) is (some(a), some(b)) { min(a, b) } else if one is none { other } else { one }
}

fn why_not(hair: Hair, line: [Point]) -> Mistake {
  meets_stubble = hair.strands.any(strand => {
    first_crossing(strand.path, line) is some(crossing) and crossing <= stubble
  })

  if meets_stubble { :only_stubble } else { :nothing_to_cut }
}
