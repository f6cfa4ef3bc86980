// Cutting along a line. A style keeps the lengths that were left and not the line, so hair stays
// cut wherever it's moved to, and any number of cuts take no more room than one.
import ./clipping { Clipping }
import ./found { note_of_cut }
import ./geometry { Point, first_crossing, path_length, shorten }
import ./guide { dotted_line }
import ./hair { Hair }
import ./plait_length { limit_for_next_cut }
import ./style { Length, Lock, Mistake, Style, Tie, in_units, length_left, stubble }

// `hair` is what this style grows, and `drawn` is the line as it's seen on the stage.
pub fn cut_along(style: Style, hair: Hair, drawn: [Point]) -> Style {
  // It changes no lock's shape or color, and never lets a strand that was cut before grow back.
  claim if succeeds {
    result.skin == style.skin
      and result.locks.size == style.locks.size
      and every i, lock in style.locks { is_cut_from(lock, result.locks[i]) }
  }

  claim if succeeds { result.is_flipped == style.is_flipped }

  line = drawn.map(at => style.reflect(at))
  lengths = hair.strands.map(strand => left_by(line, strand.path))
  if hair.bundles.is_empty() { return with_cut(style, line, lengths, hair, hair) }

  uncut = Hair.grow_uncut(style.locks)
  loose = uncut.cut(style.locks)
  trimmed = with_cut(style, line, lengths, hair, loose)

  // A strand that drops out of its tie may lie shorter than it was cut, and has to stay that short.
  // Only tying the trimmed hair shows which do, so the cut is made again with their lengths.
  fallen = uncut.cut(trimmed.locks).tied(trimmed.ties)
  left = List.filled_by(lengths.size, root => {
    shorter(try lengths[root], length_left(path_length(fallen.strands[root].path)))
  })

  with_cut(style, line, left, hair, loose)
}

// The style with its strands cut to `lengths`. `loose` is its hair with no ties.
fn with_cut(style: Style, line: [Point], lengths: [Length?], hair: Hair, loose: Hair) -> Style {
  locks = style.locks.map(lock => cut_lock(lock, line, lengths))
  if locks == style.locks { fail why_not(hair, line) }
  Style { ..style, locks, ties: ties_after(lengths, hair, loose) }
}

spec fn is_cut_from(before: Lock, after: Lock) -> Bool {
  after.spots == before.spots and after.dye == before.dye and every root in 0..600 {
    if before.length_at(root) is some(was) { after.length_at(root) is some(now) and now <= was }
  }
}

// The ends that a cut takes off this style's hair, as they're seen on the stage.
pub fn clippings_of(style: Style, hair: Hair, drawn: [Point]) -> List<Clipping> {
  line = drawn.map(at => style.reflect(at))
  hair.strands.filter_map(strand => {
    kept = shorten(strand.path, in_units(try left_by(line, strand.path)))
    tip = kept.size - 1
    end = [kept[tip]] + strand.path[tip..]
    Clipping { path: end.map(at => style.reflect(at)), dye: strand.dye, quirks: strand.quirks }
  })
}

// What a cut leaves of a path, or none if it takes nothing off.
fn left_by(line: [Point], path: [Point]) -> Length? {
  length = length_left(try first_crossing(path, line))
  if in_units(length) < path_length(path) { length } else { none }
}

fn cut_lock(lock: Lock, line: [Point], lengths: [Length?]) -> Lock {
  require lengths.size == 600

  claim is_cut_from(lock, result)
  claim every root, length in lengths {
    if length is some(left) { result.length_at(root) is some(now) and now <= left }
  }

  var cut = copy lock
  if left_by(line, dotted_line(lock)) is some(length) { cut.dotted = length }
  if lengths.any(length => length is not none) {
    cut.haircut = List.filled_by(lengths.size, root => shorter(lengths[root], lock.length_at(root)))
  }

  cut
}

fn shorter(one: Length?, other: Length?) -> Length? {
  if (one, other) is (some(a), some(b)) { min(a, b) } else if one is none { other } else { one }
}

// Each tie notes how it found the strands that are about to be cut, as found.stet explains.
fn ties_after(lengths: [Length?], hair: Hair, loose: Hair) -> List<Tie> {
  List.filled_by(hair.bundles.size, number => {
    tie = hair.bundles[number].tie
    found = List.filled_by(lengths.size, root => {
      length = lengths[root] else return tie.found_at(root)
      is_taken = hair.strands[root].bundle is some(other) and other < number
      note_of_cut(tie, loose.strands[root], loose.strands[root].cut_to(root, length), is_taken)
    })

    noted = Tie { ..tie, found, most_plaited: limit_for_next_cut(hair.bundles[number]) }
    if found.all(it => it is none) { Tie { ..noted, found: [] } } else { noted }
  })
}

fn why_not(hair: Hair, line: [Point]) -> Mistake {
  meets_stubble = hair.strands.any(strand => {
    first_crossing(strand.path, line) is some(crossing) and crossing <= stubble
  })

  if meets_stubble { :only_stubble } else { :nothing_to_cut }
}
