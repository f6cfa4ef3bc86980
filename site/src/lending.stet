// A lock can be further from every root than some other lock is. So that it still grows hair, it's
// lent roots that the others can spare.
import ./geometry { Point, distance }
import ./guide { Guide }
import ./parting { Patches }
import ./scalp { roots }
import ./strand { Strand }
import ./style { max_locks }

const fewest_own = 12

pub fn own_count(strands: [Strand], number: Int) -> Size {
  strands.count(strand => strand.owners.has(number))
}

// `grown` has the strand that grows at each root by itself. Older locks choose first.
pub fn lend_roots(take grown: List<Strand>, guides: [Guide], patches: Patches) -> List<Strand> {
  require grown.size == roots.size, guides.size <= max_locks

  var strands = grown
  var counts = List.filled_by(guides.size, number => Int(own_count(strands, number)))
  for number, guide in guides {
    while counts[number] < fewest_own {
      i = nearest_spare(strands, counts, guide.path[0])
      counts = List.filled_by(counts.size, it => counts[it] - Int(strands[i].owners.has(it)))
      strands[i] = Strand.lend(roots[i], number, guides, patches)
      counts[number] += 1
    }
  }

  strands
}

// The nearest root that no lock needs. `counts` has how many strands each lock owns.
fn nearest_spare(strands: [Strand], counts: [Int], start: Point) -> Int {
  List
      .filled_by(strands.size, i => Int(i))
      .filter(i => strands[i].owners.all(owner => counts[owner] > fewest_own))
      .min_by(i => distance(roots[i].at, start))
    else panic("24 locks can't need all 600 roots")
}
