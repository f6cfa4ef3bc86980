// What a tie remembers of a cut.
//
// After each change, the hair is grown afresh from the style, then cut, and only then tied. By
// itself, that would let a trim change which strands a tie catches, and the way that its tail goes.
// So a tie goes by its hair as it was when it was tied:
//
// 1. For each strand that a cut shortens, each tie saves `note_of_cut` in `Tie.found`. That's how
//    it found the strand: uncut, cut to some length, or elsewhere. A strand needs no note if the
//    tie neither caught it before nor would catch it now.
// 2. When the hair is next grown, `how_found` reads the note. With none, the strand was as it is.
// 3. The tie catches and shapes the strands `as_found`, and each is then ended at its real length.
//
// A braid also saves how far it's been cut back, as plait_length.stet explains.
import ./catching { catches }
import ./geometry { shorten }
import ./strand { Strand }
import ./style { Found, Length, Tie, in_units }

// What a tie saves when a cut turns the loose strand `before` into `after`. `is_taken` says that an
// earlier tie has the strand.
pub fn note_of_cut(tie: Tie, before: Strand, after: Strand, is_taken: Bool) -> Found? {
  if not is_taken and as_found(tie, before) is some(found) and catches(tie, found) {
    return how_found(tie, before)
  }

  if catches(tie, after) { Found.elsewhere } else { none }
}

fn how_found(tie: Tie, strand: Strand) -> Found {
  cut = strand.cut else return :uncut
  match tie.found_at(cut.root) {
    none => :cut(cut.length)

    // Removing a lock can lift a cut, and leave a strand longer than the tie found it.
    some(:cut(length)) => :cut(max(length, cut.length))
    some(noted) => noted
  }
}

// A loose strand as it lay before the cuts that came after this tie, or none if it was elsewhere.
pub fn as_found(tie: Tie, strand: Strand) -> Strand? {
  claim if strand.cut is none or strand.bundle is not none { identical(result, some(strand)) }
  claim if result is some(found) {
    identical(found, Strand { ..strand, path: found.path })
      and if strand.is_rooted_at(strand.path[0]) { found.is_rooted_at(strand.path[0]) }
  }

  cut = strand.cut else return strand
  if strand.bundle is not none { return strand }
  match how_found(tie, strand) {
    :uncut => Strand { ..strand, path: cut.whole }
    :cut(length) if length == cut.length => strand
    :cut(length) => Strand { ..strand, path: shorten(cut.whole, in_units(length)) }
    :elsewhere => none
  }
}

// How long a strand that this tie catches was when it was tied, or none if it was still uncut.
pub fn length_when_tied(tie: Tie, strand: Strand) -> Length? {
  if how_found(tie, strand) is :cut(length) { length } else { none }
}

// Whether none of this hair has been cut since it was tied.
pub fn is_as_tied(tie: Tie, caught: [Strand]) -> Bool {
  caught.all(it => length_when_tied(tie, it) == it.cut?.length)
}
