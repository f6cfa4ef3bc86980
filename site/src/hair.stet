// A full head of hair. The page's rules are claims on this type, so no Hair can break them.
import ./geometry { Point }
import ./guide { Guide }
import ./parting { Patches }
import ./scalp { adjacent_roots, roots }
import ./strand { Strand, Survey }
import ./style { Style }

pub type Hair {
  pub readonly guides: List<Guide>,
  pub readonly patches: Patches,
  pub readonly strands: List<Strand>,

  // Points on the scalp, all along each parting.
  pub readonly parting: List<Point>,
}
  // Unless the head is bald, each root has exactly one strand, and each strand starts at its root.
  claim @strands.size == if @guides.is_empty() { 0 } else { roots.size }
  claim every i, strand in @strands {
    strand.path.size > 0 and identical(strand.path[0], roots[i].at)
  }
  // The guides that a strand blends are all neighbors, with no parting between any two.
  claim every strand in @strands {
    every a in strand.guides {
      every b in strand.guides {
        a == b or (@patches.are_neighbors(a, b) and not @patches.are_parted(a, b))
      }
    }
  }

pub fn Hair.grow(style: Style) -> Hair {
  claim result.strands.size == if style.locks.is_empty() { 0 } else { 600 }

  guides = style.locks.map(lock => Guide(lock))
  if guides.is_empty() {
    return Hair {
      guides,
      patches: Patches { sweeps: [], touching: Set() },
      strands: [],
      parting: [],
    }
  }

  surveys = roots.map(root => Survey(root.at, guides))
  nearest = surveys.map(survey => survey.nearest_first[0])
  patches = find_patches(guides, nearest)
  strands = List.filled_by(roots.size, i => Strand.grow(roots[i], surveys[i], guides, patches))
  parting = trace_partings(patches, nearest)
  Hair { guides, patches, strands, parting }
}

// `nearest` has the number of each root's nearest guide.
fn find_patches(guides: [Guide], nearest: [Int]) -> Patches {
  Patches {
    sweeps: guides.map(guide => guide.sweep),
    touching: Set.of(adjacent_roots.map(((a, b)) => (nearest[a], nearest[b]))),
  }
}

fn trace_partings(patches: Patches, nearest: [Int]) -> List<Point> {
  adjacent_roots
    .filter(((a, b)) => patches.are_parted(nearest[a], nearest[b]))
    .map(((a, b)) => (roots[a].at + roots[b].at) / 2.0)
}
