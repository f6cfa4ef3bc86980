import ./geometry { path_length }
import ./hair { Hair }
import ./samples { fingerprint }

// These figures were read from styles that looked right. If one changes, look at that style again.
// They're the points on its partings, its blended strands, its tied strands and its total length.
fn measure(idea: Idea) -> (Size, Size, Size, Text) {
  hair = Hair.grow(idea.style(:tan))
  blended = hair.strands.count(strand => strand.guides.size > 1)
  length = hair.strands.sum(strand => path_length(strand.path))
  (hair.parting.size, blended, hair.tied_count(), length.to_fixed(0))
}

test measure {
  :long     => (12, 0, 0, "207118")
  :bob      => (5, 569, 0, "61181")
  :spikes   => (0, 600, 0, "87091")
  :pigtails => (12, 0, 600, "167448")
  :braids   => (5, 507, 441, "167286")
  :curls    => (12, 0, 0, "238137")
}

fn fingerprint_of(idea: Idea) -> u32 { fingerprint(idea.style(:tan)) }

// Every strand keeps its path, its color and its tie.
test fingerprint_of {
  :long     => 3416557604
  :bob      => 3876385582
  :spikes   => 2033306322
  :pigtails => 132598908
  :braids   => 2220579585
  :curls    => 404172662
}
