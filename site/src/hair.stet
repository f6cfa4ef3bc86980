// A full head of hair. The page's rules are claims on this type, so no Hair can break them.
import ./bundle { Bundle }
import ./catching { catches, fewest_strands }
import ./charge { Forces, pose }
import ./found { as_found }
import ./geometry { Point, path_length }
import ./guide { Guide }
import ./hair_rules {
  are_patches_of, catches_uncut, cut_at, each_has_its_own, goes_by_its_patch, has_its_guides_color,
  hold_their_hair, is_as_grown, is_as_lent, is_cut_as_kept, is_lent_for_need, is_pulled_one_way,
  is_styled_from, is_tied_from, keeps_its_cut, nearest_guides,
}
import ./lending { lend_roots, own_count }
import ./parting { Patches }
import ./routing { thread }
import ./scalp { roots }
import ./strand { Strand, Survey }
import ./style { Lock, Style, Tie }
import ./tail { plan_bundle }

pub type Hair {
  pub readonly guides: List<Guide>,
  pub readonly patches: Patches,
  pub readonly strands: List<Strand>,
  pub readonly bundles: List<Bundle> = [],

  // Points on the scalp, all along each parting.
  pub readonly parting: List<Point>,

  // The strands as they'd be with no ties, which only the claims need.
  loose: ProofOnly<List<Strand>> = proof_only([]),
}
  // The brief's first rule: a strand never blends guides from opposite sides of a parting.
  claim every strand in @strands {
    every a in strand.guides {
      every b in strand.guides {
        a == b or (@patches.are_neighbors(a, b) and not @patches.are_parted(a, b))
      }
    }
  }
  // Its second: unless the head is bald, each root has exactly one strand, which starts there.
  claim @strands.size == if @guides.is_empty() { 0 } else { roots.size }
  claim every i, strand in @strands { strand.is_rooted_at(roots[i].at) }
  // Its third: a tied strand passes through its bands, and is pinned as far as the last of them.
  claim every strand in @strands {
    if strand.bundle is some(number) {
      number < @bundles.size
        and @bundles[number].holds(strand.path)
        and strand.pinned == @bundles[number].end.step
    }
  }
  // The other rules, which hair_rules.stet spells out.
  claim are_patches_of(@patches, @guides)
  claim every strand in @strands { is_pulled_one_way(strand, @guides) }
  claim every i, strand in @strands { goes_by_its_patch(strand, roots[i].at, @guides) }
  claim every strand in @strands { has_its_guides_color(strand, @guides) }
  claim each_has_its_own(@guides, @strands)
  claim every strand in @strands { is_lent_for_need(strand, @strands) }
  claim every strand in @strands { keeps_its_cut(strand) }
  claim hold_their_hair(@bundles, @strands)
  // A strand is just as it grew, so `other_guides_are_ignored` is true of it, unless it's been cut
  // or a tie has caught it.
  claim @loose.size == @strands.size
  claim every i, strand in @loose {
    strand.is_lent or is_as_grown(strand, roots[i], i, @guides, @patches)
  }
  claim every i, strand in @loose {
    not strand.is_lent or is_as_lent(strand, roots[i], i, @guides, @patches)
  }
  claim every i, strand in @strands { is_styled_from(@loose[i], strand, @bundles) }

// Where each strand is under these forces. The painter draws these paths, and these claims carry
// the brief's second and third rules through any number of trips.
pub fn Hair.pose(self, forces: Forces) -> List<List<Point>> {
  // No strand is lost, gained or uprooted.
  claim result.size == @strands.size
  claim every i, path in result { identical(path[0], roots[i].at) }

  // Tied hair stays inside its tie, however charged it gets.
  claim every i, strand in @strands {
    if strand.bundle is some(number) { @bundles[number].holds(result[i]) }
  }

  // Nor does anything above its last band move, so a braid can't come undone.
  claim every i, strand in @strands {
    if strand.bundle is some(number) {
      every step in 0..=@bundles[number].end.step { identical(result[i][step], strand.path[step]) }
    }
  }

  // Once the static has gone, the style is just as it was made.
  claim if forces.charge == 0.0 and forces.wind == 0.0 {
    every i, strand in @strands { identical(result[i], strand.path) }
  }

  @strands.map(strand => pose(strand, forces))
}

pub fn Hair.grow(style: Style) -> Hair {
  claim result.strands.size == if style.locks.is_empty() { 0 } else { 600 }
  claim identical(result.guides, style.locks.map(lock => Guide(lock)))
  claim is_cut_as_kept(result.strands, style.locks)

  // Each bundle is for one of the style's ties, and a tie only goes without for want of hair.
  claim every bundle in result.bundles { style.ties.has(bundle.tie) }
  claim every tie in style.ties {
    result.strands.count(strand => catches_uncut(tie, strand)) < 20
  }

  Hair.grow_uncut(style.locks).cut(style.locks).tied(style.ties)
}

// A flip moves no strand but by the mirror, so all that's claimed of Hair is true on either side.
pub proof fn flipping_keeps_the_hair(style: Style) {
  claim identical(style.flipped().flipped(), style)
  claim if Hair.grow(style) returns before and Hair.grow(style.flipped()) returns after {
    identical(after, before)
  }
}

// The hair that these locks grow, before it's cut or tied.
pub fn Hair.grow_uncut(locks: [Lock]) -> Hair {
  claim result.strands.size == if locks.is_empty() { 0 } else { 600 }
  claim identical(result.guides, locks.map(lock => Guide(lock))) and result.bundles.is_empty()
  claim every strand in result.strands {
    strand.cut is none and 0 <= strand.main_guide < locks.size
  }

  guides = locks.map(lock => Guide(lock))
  if guides.is_empty() {
    return Hair {
      guides,
      patches: Patches { courses: [], touching: Set() },
      strands: [],
      parting: [],
    }
  }

  surveys = roots.map(root => Survey(root.at, guides))
  nearest = surveys.map(survey => survey.nearest_first[0])
  patches = Patches(guides, nearest)
  grown = List.filled_by(roots.size, i => Strand.grow(roots[i], surveys[i], guides, patches))
  prove every strand in grown { is_fresh(strand, guides) }
  strands = lend_roots(grown, guides, patches)
  prove every strand in strands { is_fresh(strand, guides) }
  prove nearest_guides(guides) == nearest
  prove every strand in strands {
    every a in strand.guides {
      every b in strand.guides { patches.can_mix(a, b) }
    }
  }

  prove every a: Int {
    every b: Int {
      if patches.can_mix(a, b) {
        not (guides.get(a)?.course.side() == :left and guides.get(b)?.course.side() == :right)
      }
    }
  }

  parting = patches.trace_partings(strands.map(strand => strand.nearest_guide()))
  Hair { guides, patches, strands, parting, loose: proof_only(strands) }
}

// What's true of a strand as it comes from its root, whether that's lent or not.
spec fn is_fresh(strand: Strand, guides: [Guide]) -> Bool {
  strand.cut is none
    and strand.bundle is none
    and 0 <= strand.main_guide < guides.size
    and every number in strand.owners {
      strand.guides.has(number) and guides.get(number)?.dye == strand.dye
    }
}

// A lock only has the cuts that were made after it was drawn, so a new one grows as it was drawn.
pub fn Hair.cut(take self, locks: [Lock]) -> Hair {
  proved require @bundles.is_empty()
  proved require every strand in @strands {
    strand.cut is none and 0 <= strand.main_guide < locks.size
  }

  claim result.strands.size == @strands.size and identical(result.guides, @guides)
  claim result.bundles.is_empty() and is_cut_as_kept(result.strands, locks)

  if locks.all(lock => lock.haircut.is_empty()) { return self }
  prove every i, strand in @strands { strand.bundle is none and identical(strand, @loose[i]) }
  strands = List.filled_by(@strands.size, i => {
    @strands[i].cut_to(i, locks[@strands[i].main_guide].length_at(i))
  })

  prove every i, strand in strands {
    identical(strand, cut_at(@strands[i], i, strand.cut?.length))
      and strand.is_lent == @strands[i].is_lent
      and identical(strand.guides, @strands[i].guides)
      and strand.bundle is none
  }

  prove every owner: Int { own_count(strands, owner) == own_count(@strands, owner) } by {
    count_grows(@strands, strands, it => it.owners.has(owner), it => it.owners.has(owner))
  }

  Hair { ..self, strands, loose: proof_only(strands) }
}

// Earlier ties choose first.
pub fn Hair.tied(take self, ties: [Tie]) -> Hair {
  proved require @bundles.is_empty()

  claim result.strands.size == @strands.size and identical(result.guides, @guides)
  claim every i, strand in result.strands {
    strand.main_guide == @strands[i].main_guide and strand.cut?.length == @strands[i].cut?.length
  }

  claim every bundle in result.bundles { ties.has(bundle.tie) }
  claim every tie in ties {
    result.strands.count(strand => catches_uncut(tie, strand)) < 20
  }

  var hair = self
  for i, tie in ties {
    // A later tie only takes hair away, so it can't leave an earlier one more to catch.
    invariant every done in ties[..i] { hair.strands.count(it => catches_uncut(done, it)) < 20 }

    hair.gather(tie)
  }

  hair
}

fn Hair.gather(edit self, tie: Tie) {
  claim @strands.size == old @strands.size and identical(@guides, old @guides)
  claim every i, strand in @strands {
    strand.main_guide == (old @strands)[i].main_guide
      and strand.cut?.length == (old @strands)[i].cut?.length
  }

  claim every other: Tie {
    @strands.count(it => catches_uncut(other, it))
      <= (old @strands).count(it => catches_uncut(other, it))
  } by {
    count_grows(
      @strands,
      old @strands,
      it => catches_uncut(other, it),
      it => catches_uncut(other, it),
    )
  }

  claim @strands.count(strand => catches_uncut(tie, strand)) < 20
  claim every bundle in @bundles {
    bundle.tie == tie or any earlier in old @bundles { earlier.tie == bundle.tie }
  }

  found = @strands.filter_map(strand => as_found(tie, strand))
  proof uncut_hair_is_found(@strands, tie)
  planned = plan_bundle(tie, found, @patches) else return
  number = @bundles.size
  gathered = @strands.map(strand => offer(strand, tie, planned, number))
  proof count_grows(@strands, gathered, it => catches_uncut(tie, it), it => it.bundle == number)
  if gathered.count(strand => strand.bundle == number) < fewest_strands { return }
  @bundles.push(planned)
  @strands = gathered

  prove every i, strand in @strands {
    strand.is_lent == (old @strands)[i].is_lent
      and identical(strand.guides, (old @strands)[i].guides)
      and identical(strand.cut?.length, (old @strands)[i].cut?.length)
      and strand.is_rooted_at(roots[i].at)
  }

  prove every owner: Int { own_count(@strands, owner) == own_count(old @strands, owner) } by {
    count_grows(old @strands, @strands, it => it.owners.has(owner), it => it.owners.has(owner))
    count_grows(@strands, old @strands, it => it.owners.has(owner), it => it.owners.has(owner))
  }

  prove every earlier in 0..number { @strands.count(it => it.bundle == earlier) >= 20 } by {
    count_grows(old @strands, @strands, it => it.bundle == earlier, it => it.bundle == earlier)
  }
}

// A strand once it's been offered to the bundle that was planned for `tie`.
fn offer(strand: Strand, tie: Tie, bundle: Bundle, number: Size) -> Strand {
  proved require bundle.tie == tie

  claim if catches_uncut(tie, strand) { result.bundle == number }
  claim identical(result, strand)
    or (strand.bundle is none
      and result.bundle == number
      and is_tied_from(strand, result, bundle, number)
      and bundle.holds(result.path)
      and result.pinned == bundle.end.step)

  // Nothing changes but how it lies.
  claim identical(result.guides, strand.guides) and identical(result.owners, strand.owners)
  claim result.dye == strand.dye and result.is_lent == strand.is_lent
  claim result.main_guide == strand.main_guide and result.cut?.length == strand.cut?.length
  claim if keeps_its_cut(strand) { keeps_its_cut(result) }
  claim if strand.is_rooted_at(strand.path[0]) { result.is_rooted_at(strand.path[0]) }

  found = as_found(tie, strand) else return strand
  if catches(tie, found) { thread(bundle, found, number) else strand } else { strand }
}

proof fn uncut_hair_is_found(strands: [Strand], tie: Tie) {
  claim strands.count(it => catches_uncut(tie, it))
    <= strands.filter_map(it => as_found(tie, it)).count(it => catches(tie, it))

  if strands.size > 0 { uncut_hair_is_found(strands[1..], tie) }
}

proof fn count_grows(
  before: [Strand],
  after: [Strand],
  was: fn(Strand) -> Bool,
  is_now: fn(Strand) -> Bool,
) {
  require before.size == after.size
  require every i, strand in before {
    if was(strand) { is_now(after[i]) }
  }

  claim before.count(was) <= after.count(is_now)

  if before.size > 0 { count_grows(before[1..], after[1..], was, is_now) }
}

pub fn Hair.tied_count(self) -> Size { @strands.count(strand => strand.bundle is not none) }

// How far from the middle of the head a tip could get.
pub fn Hair.reach(self) -> F64 {
  @strands
      .map(
        strand => strand.path[strand.pinned].length() + path_length(strand.path[strand.pinned..])
      )
      .max()
    else 0.0
}
