// What's always true of a Hair, apart from the brief's three rules. Only the claims use these.
import ./bundle { Bundle }
import ./catching { catches }
import ./found { as_found }
import ./geometry { Point, path_length }
import ./guide { Guide }
import ./lending { own_count }
import ./parting { Patches, touch_as_listed }
import ./routing { thread }
import ./scalp { Root, roots }
import ./strand { Strand, Survey }
import ./style { Length, Lock, Tie, in_units }

// The partings go by the guides' own courses, and by the patches that really touch.
pub spec fn are_patches_of(patches: Patches, guides: [Guide]) -> Bool {
  patches.courses == guides.map(guide => guide.course)
    and (guides.is_empty() or touch_as_listed(patches, nearest_guides(guides)))
}

pub spec fn nearest_guides(guides: [Guide]) -> [Int] {
  roots.map(root => Survey(root.at, guides).nearest_first.first() else -1)
}

// Wherever the partings were found, no strand is pulled both left and right. That covers locks that
// fall to opposite sides, since `Course.side` claims that a lock's fall is its side. Nor does a
// strand blend a lock that stands out from the head with one that hangs over the face.
pub spec fn is_pulled_one_way(strand: Strand, guides: [Guide]) -> Bool {
  every a in strand.guides {
    every b in strand.guides {
      not (guides.get(a)?.course.side() == :left and guides.get(b)?.course.side() == :right)
        and not (guides.get(a)?.course.sweep == :out and guides.get(b)?.course.sweep == :forward)
    }
  }
}

// Unless its root is lent, a strand's first guide is its nearest, whose patch the root is in.
pub spec fn goes_by_its_patch(strand: Strand, root: Point, guides: [Guide]) -> Bool {
  strand.is_lent or strand.guides.first() == Survey(root, guides).nearest_first.first()
}

// A strand has the color of a guide that it blends, whether it's tied or not. Each of its owners is
// such a guide.
pub spec fn has_its_guides_color(strand: Strand, guides: [Guide]) -> Bool {
  (any number in strand.guides { guides.get(number)?.dye == strand.dye })
    and every number in strand.owners {
      strand.guides.has(number) and guides.get(number)?.dye == strand.dye
    }
}

// Every lock has at least 12 strands of its own.
pub spec fn each_has_its_own(guides: [Guide], strands: [Strand]) -> Bool {
  every number in 0..guides.size { own_count(strands, number) >= 12 }
}

// A lock is lent no more roots than it takes to have 12.
pub spec fn is_lent_for_need(strand: Strand, strands: [Strand]) -> Bool {
  if strand.is_lent {
    strand.guides.size == 1 and own_count(strands, strand.guides[0]) == 12
  }
}

// A cut strand is no longer than it was cut, tied or not, and a tie only holds one that reaches 14
// past its last band.
pub spec fn keeps_its_cut(strand: Strand) -> Bool {
  opaque

  if strand.cut is some(cut) {
    path_length(strand.path) <= in_units(cut.length)
      and if strand.bundle is not none { path_length(strand.path[strand.pinned..]) >= 14.0 }
  }
}

// Each strand has the length that's kept by its main guide's lock.
pub spec fn is_cut_as_kept(strands: [Strand], locks: [Lock]) -> Bool {
  every i, strand in strands {
    locks.get(strand.main_guide) is some(lock) and strand.cut?.length == lock.length_at(i)
  }
}

// Each tie has at least 20 strands in it, and leaves no uncut hair loose that it could have caught.
pub spec fn hold_their_hair(bundles: [Bundle], strands: [Strand]) -> Bool {
  (every number in 0..bundles.size { strands.count(strand => strand.bundle == number) >= 20 })
    and every bundle in bundles {
      every strand in strands { not catches_uncut(bundle.tie, strand) }
    }
}

pub spec fn catches_uncut(tie: Tie, strand: Strand) -> Bool {
  strand.cut is none and catches(tie, strand)
}

// A loose strand is what grows at `root`, which is root number `i`, ended by any cut.
pub spec fn is_as_grown(
  strand: Strand,
  root: Root,
  i: Int,
  guides: [Guide],
  patches: Patches,
) -> Bool {
  grown = Strand.grow(root, Survey(root.at, guides), guides, patches)
  identical(strand, cut_at(grown, i, strand.cut?.length))
}

// The same, for a root that's lent.
pub spec fn is_as_lent(
  strand: Strand,
  root: Root,
  i: Int,
  guides: [Guide],
  patches: Patches,
) -> Bool {
  strand.guides is [number]
    and identical(strand, cut_at(Strand.lend(root, number, guides, patches), i, strand.cut?.length))
}

pub spec fn cut_at(grown: Strand, root: Int, length: Length?) -> Strand {
  if length is none { grown } else { grown.cut_to(root, length) }
}

pub spec fn is_styled_from(loose: Strand, strand: Strand, bundles: [Bundle]) -> Bool {
  match strand.bundle {
    none => identical(strand, loose)
    some(number) => number < bundles.size and is_tied_from(loose, strand, bundles[number], number)
  }
}

pub spec fn is_tied_from(loose: Strand, tied: Strand, bundle: Bundle, number: Size) -> Bool {
  opaque

  as_found(bundle.tie, loose) is some(found)
    and catches(bundle.tie, found)
    and identical(some(tied), thread(bundle, found, number))
}
