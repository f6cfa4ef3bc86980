// A lock can be further from every root than some other lock is. So that it still grows hair, it's
// lent roots that the others can spare.
import ./geometry { Point, distance }
import ./guide { Guide }
import ./parting { Patches }
import ./scalp { roots }
import ./strand { Strand }
import ./style { max_locks }

const fewest_own = 12

pub fn own_count(strands: [Strand], number: Int) -> Size {
  strands.count(strand => strand.owners.has(number))
}

// `grown` has the strand that grows at each root by itself. Older locks choose first.
pub fn lend_roots(take grown: List<Strand>, guides: [Guide], patches: Patches) -> List<Strand> {
  require grown.size == roots.size, guides.size <= max_locks

  claim result.size == roots.size
  claim every number in 0..guides.size { own_count(result, number) >= 12 }

  // A strand is as it grew, unless it's lent to a lock that was short and now has just enough.
  claim every i, strand in result {
    identical(strand, grown[i])
      or (is_lent_to_short(strand, i, grown, guides, patches)
        and own_count(result, strand.guides[0]) == 12)
  }

  spec before = grown
  var strands = grown
  var counts = List.filled_by(guides.size, number => Int(own_count(strands, number)))
  for number, guide in guides {
    invariant strands.size == roots.size and counts.size == guides.size
    invariant every it in 0..guides.size {
      counts[it] == own_count(strands, it) and counts[it] >= min(own_count(before, it), 12)
    }

    invariant every it in 0..number { counts[it] >= 12 }
    invariant every i, strand in strands {
      identical(strand, before[i])
        or (is_lent_to_short(strand, i, before, guides, patches) and counts[strand.guides[0]] == 12)
    }

    if counts[number] >= fewest_own { continue }
    nearest_first = roots_by_distance(guide.path[0])
    while counts[number] < fewest_own {
      invariant strands.size == roots.size and counts.size == guides.size
      invariant every it in 0..guides.size {
        counts[it] == own_count(strands, it) and counts[it] >= min(own_count(before, it), 12)
      }

      invariant every it in 0..number { counts[it] >= 12 }
      invariant counts[number] <= 12 and own_count(before, number) < 12
      invariant every i, strand in strands {
        identical(strand, before[i])
          or (is_lent_to_short(strand, i, before, guides, patches)
            and (strand.guides[0] == number or counts[strand.guides[0]] == 12))
      }

      proof some_root_is_spare(strands, counts)
      found = nearest_first.first_where(i => can_spare(strands[i], counts))
      prove found is not none  // So no style can reach this panic.
      spare = found else panic("24 locks can't need all 600 roots")
      counts = List.filled_by(counts.size, it => counts[it] - Int(strands[spare].owners.has(it)))
      strands[spare] = Strand.lend(roots[spare], number, guides, patches)
      counts[number] += 1
    }
  }

  strands
}

// `counts` has how many strands each lock owns.
fn can_spare(strand: Strand, counts: [Int]) -> Bool {
  not strand.owners.any(owner => counts.get(owner) is some(count) and count <= fewest_own)
}

spec fn is_lent_to_short(
  strand: Strand,
  i: Int,
  grown: [Strand],
  guides: [Guide],
  patches: Patches,
) -> Bool {
  require 0 <= i < roots.size

  strand.guides is [number]
    and 0 <= number < guides.size
    and own_count(grown, number) < 12
    and Strand.lend(roots[i], number, guides, patches) returns _
    and if Strand.lend(roots[i], number, guides, patches) returns lent { identical(strand, lent) }
}

fn roots_by_distance(from: Point) -> List<Int> {
  claim is_permutation(result, range_list(0, roots.size))

  distances = roots.map(root => distance(root.at, from))
  List.filled_by(roots.size, i => Int(i)).sorted_by(i => distances[i])
}

// The locks need at most 24 times 12 strands between them, so no lock has to be refused.
proof fn some_root_is_spare(strands: [Strand], counts: [Int]) {
  require strands.size == 600, counts.size <= 24
  require every it in 0..counts.size { counts[it] == own_count(strands, it) }

  claim any strand in strands { can_spare(strand, counts) }

  few_are_needed(strands, counts, counts.size)
}

// Whether one of the locks before number `end` would be short without this strand.
spec fn is_needed(strand: Strand, counts: [Int], end: Int) -> Bool {
  require 0 <= end <= counts.size

  any it in 0..end { strand.owners.has(it) and counts[it] <= 12 }
}

proof fn few_are_needed(strands: [Strand], counts: [Int], end: Int) {
  require 0 <= end <= counts.size
  require every it in 0..counts.size { counts[it] == own_count(strands, it) }

  claim strands.count(strand => is_needed(strand, counts, end)) <= 12 * end

  if end > 0 {
    few_are_needed(strands, counts, end - 1)
    one_more_lock(strands, counts, end)
  }
}

proof fn one_more_lock(strands: [Strand], counts: [Int], end: Int) {
  require 0 < end <= counts.size

  claim strands.count(strand => is_needed(strand, counts, end))
    <= strands.count(strand => is_needed(strand, counts, end - 1))
      + if counts[end - 1] <= 12 { own_count(strands, end - 1) } else { 0 }

  if strands.size > 0 { one_more_lock(strands[1..], counts, end) }
}
