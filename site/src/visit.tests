// A visit to the salon, where the tools are used at random and a plain model checks the haircut.
import random
import ./bundle { Bundle }
import ./charge { Forces }
import ./geometry { Point, distance, first_crossing, path_length, polar }
import ./hair { Hair }
import ./haircut { cut_along }
import ./ideas { Idea }
import ./samples {
  count_over_face, features, is_over_face, is_start_of, least_past_band, scribbles, top_band_step,
}
import ./strand { Survey }
import ./style { Mistake, Style, TieKind }
import ./tools { add_tie, remove_at, without_empty_ties }

// Locks are numbered as they're drawn. `drawn` has the numbers of those that are left.
data PastCut { next_lock: Int, left: List<F64?> }
data Visit { style: Style, drawn: List<Int>, next_lock: Int, cuts: List<PastCut> = [] }

// The locks that a strand follows at least as much as any other, which are those nearest its root.
fn followed_most(hair: Hair, root: Int) -> List<Int> {
  (strand, survey) = (hair.strands[root], Survey(hair.strands[root].path[0], hair.guides))
  strand.guides.filter(it => survey.distances[it] <= survey.distances[strand.guides[0]])
}

fn Visit.expect_rules_kept(self) {
  hair = Hair.grow(@style)
  expect hair.strands.size == 600 and hair.bundles.map(it => it.tie) == @style.ties
  for root, path in hair.pose(Forces { charge: 3.0, wind: 0.5 }) {
    strand = hair.strands[root]
    for past in @cuts {
      left = past.left[root] else continue
      if followed_most(hair, root).any(it => @drawn[it] >= past.next_lock) { continue }
      expect path_length(path) <= left + 0.011
    }

    bundle = hair.bundles[strand.bundle else continue]
    expect bundle.holds(path)
    if strand.cut is not none {
      expect path_length(path[bundle.end.step..]) >= least_past_band - 0.001
    }

    if bundle.lie != :on_purpose { expect not is_over_face(strand.path[top_band_step..]) }
  }
}

// Checks what a cut did to each strand, and notes the lengths that it left.
fn Visit.cut(edit self, line: [Point]) {
  was = Hair.grow(@style)
  @style = without_empty_ties(cut_along(@style, was, line))
  hair = Hair.grow(@style)
  has_lost_tie = hair.bundles.size < was.bundles.size
  if not has_lost_tie {
    for number in 0..was.bundles.size { expect_tie_kept(was, hair, number, line) }
  }

  left = List.filled_by(600, root => {
    (before, after) = (was.strands[root], hair.strands[root])
    crossing = first_crossing(before.path, line).map(it => max(it, 12.0))

    // Once a tie has fallen out, a later one can pick up what's left of it, and gather afresh.
    if before.bundle is none and (after.bundle is none or not has_lost_tie) {
      expect after.bundle is none and is_start_of(after.path, before.path)
      expect path_length(after.path)
        .is_near(min(crossing else 1e9, path_length(before.path)), 0.011)
    }

    if try crossing > path_length(before.path) - 0.01 { return none }
    expect path_length(after.path) <= try crossing + 0.011
    if before.bundle is some(number) and try crossing < path_length(before.path[..=top_band_step]) {
      expect after.bundle is none
    }

    max(path_length(after.path), 12.0)
  })

  @cuts.push(PastCut { next_lock: @next_lock, left })
}

// A tie keeps the hair that's cut far enough down, and stays put unless its plait was cut.
fn expect_tie_kept(was: Hair, hair: Hair, number: Size, line: [Point]) {
  bundle = was.bundles[number]
  var is_just_trimmed = true
  for root, strand in was.strands {
    if strand.bundle != number { continue }
    crossing = first_crossing(strand.path, line) else 1e9
    if crossing >= path_length(strand.path[..=bundle.end.step]) + least_past_band {
      expect hair.strands[root].bundle == number
    } else if bundle.tie.kind == :braid {
      is_just_trimmed = false
      is_far = crossing >= path_length(strand.path[..=top_band_step]) + 60.0
      if is_far { expect hair.strands[root].bundle == number }
    }
  }

  expect hair.bundles[number].top == bundle.top
  expect_no_more_plait(bundle, hair.bundles[number])
  if not is_just_trimmed { return }
  expect hair.bundles[number].end == bundle.end
  for root, strand in hair.strands {
    if strand.bundle == number { expect is_start_of(strand.path, was.strands[root].path) }
  }
}

// The last band is somewhere on the plait that was there before, unless it's been brushed afresh.
fn expect_no_more_plait(before: Bundle, after: Bundle) {
  is_brushed = before.lie == :brushed or after.lie == :brushed
  if is_brushed and after.spine.last() != before.spine.last() { return }
  expect after.end.step <= before.end.step
  expect distance(after.end.center.to_point(), before.spine[after.end.step - after.top.step]) < 1.0
}

// A tie that's away from the face leaves it clear, if it was clear as the hair had been cut.
fn Visit.tie(edit self, at: Point, kind: TieKind) {
  was_clear = count_over_face(@style) == 0
  @style = add_tie(@style, at, kind)
  if was_clear and features.all(it => distance(it, at) >= 61.0) {
    expect count_over_face(@style) == 0
  }
}

// Uses a tool at random, somewhere on the hair.
fn Visit.try_tool(edit self, edit rng: random.Rng) {
  path = Hair.grow(@style).strands[rng.below(600)].path
  at = path[rng.below(path.size)]
  match rng.below(8) {
    0..=2 => {
      reach = polar(rng.float() * 6.3, rng.float() * 200.0)
      @cut([at - reach, at + polar(rng.float() * 6.3, 5.0), at + reach])
    }
    3 => @tie(at, :ponytail)
    4 => @tie(at, :braid)
    5 => {
      @style = @style.with_lock(scribbles(u16(rng.below(999))).locks[0])
      @drawn.push(@next_lock)
      @next_lock += 1
    }
    6 => if @style.locks.size > 1 or not @style.ties.is_empty() {
      remaining = remove_at(@style, at)
      if remaining.locks.is_empty() { return }
      gone = List
        .filled_by(remaining.locks.size, i => i)
        .first_where(i => remaining.locks[i] != @style.locks[i])
      if remaining.locks.size < @style.locks.size {
        _ = @drawn.remove(gone else remaining.locks.size)
      }

      @style = remaining
    }
    else => @style = @style.dyed(:pink)
  }
}

fn pay_visit(seed: u16, steps: Int) {
  base = if seed % 2 == 0 { Idea.all[Int(seed) / 2 % 6].style(:tan) } else { scribbles(seed) }
  drawn = List.filled_by(base.locks.size, i => Int(i))
  var visit = Visit { style: without_empty_ties(base), drawn, next_lock: drawn.size }
  var rng = random.new(seed)
  for _ in 0..steps {
    visit.try_tool(edit rng) catch Mistake(_) { continue }
    visit.style = without_empty_ties(visit.style)
    visit.expect_rules_kept()
  }
}

test "cut hair stays cut and tied hair stays tied, whatever is done to it" (seed: u16) {
  set_time_limit(120s)
  pay_visit(seed, 10)
}

// In these visits, the part that was cut off would have covered the face once it was unplaited.
test "a braid near the face isn't brushed aside when it's cut" {
  set_time_limit(120s)
  pay_visit(each(350, 1985, 3390), 16)
}

// Short cuts into one side of a braid, which each take just some of its strands.
fn snip_at_braid(seed: u16) {
  var rng = random.new(seed)
  base = if seed % 2 == 0 { Idea.all[Int(seed) / 2 % 6].style(:tan) } else { scribbles(seed) }
  loose = Style { locks: base.locks }
  at = Hair.grow(loose).strands[rng.below(600)].path[rng.below(16)]
  var style = add_tie(loose, at, :braid) catch Mistake(_) { return }
  for _ in 0..6 {
    hair = Hair.grow(style)
    before = hair.bundles[0]
    middle = before.spine[rng.below(before.end.step - before.top.step + 1)]
    line = [middle, middle + polar(rng.float() * 6.3, 50.0)]
    style = cut_along(style, hair, line) catch Mistake(_) { continue }
    expect_no_more_plait(before, Hair.grow(style).bundles.first() else return)
  }
}

test "no cut lengthens a plait, however often it's snipped at" (seed: u16) {
  set_time_limit(120s)
  snip_at_braid(seed)
}
