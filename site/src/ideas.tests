import ./geometry { path_length }
import ./hair { Hair }

// These figures were read from styles that looked right. If one changes, look at that style again.
// They're the points on its partings, its blended strands, its tied strands and its total length.
fn measure(idea: Idea) -> (Size, Size, Size, Text) {
  hair = Hair.grow(idea.style(:tan))
  blended = hair.strands.count(strand => strand.guides.size > 1)
  length = hair.strands.sum(strand => path_length(strand.path))
  (hair.parting.size, blended, hair.tied_count(), length.to_fixed(0))
}

test measure {
  :long     => (12, 0, 0, "207118")
  :bob      => (5, 569, 0, "61181")
  :spikes   => (0, 600, 0, "87091")
  :pigtails => (12, 0, 600, "167448")
  :braids   => (5, 507, 441, "167286")
  :curls    => (12, 0, 0, "238137")
}
