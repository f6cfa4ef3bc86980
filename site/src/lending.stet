// A lock can be further from every root than some other lock is. So that it still grows hair, it's
// lent roots that the others can spare.
import ./geometry { Point, distance }
import ./guide { Guide }
import ./parting { Patches }
import ./scalp { roots }
import ./strand { Strand }

const fewest_own = 12

pub fn own_count(strands: [Strand], number: Int) -> Size {
  strands.count(strand => strand.owners.has(number))
}

// `grown` has the strand that grows at each root by itself. Older locks choose first.
pub fn lend_roots(grown: [Strand], guides: [Guide], patches: Patches) -> List<Strand> {
  require grown.size == roots.size

  claim result.size == roots.size
  claim every number in 0..guides.size { own_count(result, number) >= 12 }

  // A strand is as it grew, unless it's lent to a lock that was short and now has just enough.
  claim every i, strand in result {
    identical(strand, grown[i])
      or (is_lent_to_short(strand, i, grown, guides, patches)
        and own_count(result, strand.guides[0]) == 12)
  }

  var strands: List<Strand> = grown
  var counts = List.filled_by(guides.size, number => Int(own_count(strands, number)))
  for number, guide in guides {
    invariant strands.size == roots.size and counts.size == guides.size
    invariant every it in 0..guides.size {
      counts[it] == own_count(strands, it) and counts[it] >= min(own_count(grown, it), 12)
    }

    invariant every it in 0..number { counts[it] >= 12 }
    invariant every i, strand in strands {
      identical(strand, grown[i])
        or (is_lent_to_short(strand, i, grown, guides, patches) and counts[strand.guides[0]] == 12)
    }

    if counts[number] >= fewest_own { continue }
    nearest_first = roots_by_distance(guide.path[0])
    while counts[number] < fewest_own {
      invariant strands.size == roots.size and counts.size == guides.size
      invariant every it in 0..guides.size {
        counts[it] == own_count(strands, it) and counts[it] >= min(own_count(grown, it), 12)
      }

      invariant every it in 0..number { counts[it] >= 12 }
      invariant counts[number] <= 12 and own_count(grown, number) < 12
      invariant every i, strand in strands {
        identical(strand, grown[i])
          or (is_lent_to_short(strand, i, grown, guides, patches)
            and (strand.guides[0] == number or counts[strand.guides[0]] == 12))
      }

      spare = nearest_first.first_where(i => strands[i].owners.all(it => counts[it] > fewest_own))
        else panic("24 locks can't need all 600 roots")
      counts = List.filled_by(counts.size, it => counts[it] - Int(strands[spare].owners.has(it)))
      strands[spare] = Strand.lend(roots[spare], number, guides, patches)
      counts[number] += 1
    }
  }

  strands
}

spec fn is_lent_to_short(
  strand: Strand,
  i: Int,
  grown: [Strand],
  guides: [Guide],
  patches: Patches,
) -> Bool {
  require 0 <= i < roots.size

  strand.guides is [number]
    and 0 <= number < guides.size
    and own_count(grown, number) < 12
    and Strand.lend(roots[i], number, guides, patches) returns _
    and if Strand.lend(roots[i], number, guides, patches) returns lent { identical(strand, lent) }
}

fn roots_by_distance(from: Point) -> List<Int> {
  distances = roots.map(root => distance(root.at, from))
  List.filled_by(roots.size, i => Int(i)).sorted_by(i => distances[i])
}
