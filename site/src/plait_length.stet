// How far down a braid is plaited. Whenever the hair is grown, that's settled in this order, and
// each step can only move the last band up:
//
// 1. `Bundle.along` plaits the whole tail, as far as its tuft.
// 2. `shorten_when_tied` allows for hair that had been cut before the braid was tied.
// 3. `shorten_after_cuts` allows for the cuts since, and for the limit that the latest one saved.
//
// The next cut saves `limit_for_next_cut` in the tie. A ponytail goes through each step unchanged.
import ./bundle { Bundle, lead_steps }
import ./catching { shortest_tail }
import ./found { is_as_tied, length_when_tied }
import ./geometry { path_length, shorten }
import ./routing { can_hold, route }
import ./strand { Strand }
import ./style { Plaited, in_units, shortest_plait }

// A braid of cut hair leaves this much of most strands past its last band.
const cut_tuft_length = 28.0

// Plaiting uses up length, which cut hair can't be given. So a braid stops where three quarters of
// the strands that it could hold at all still have a tuft.
pub fn shorten_when_tied(bundle: Bundle, caught: [Strand]) -> Bundle {
  claim result.tie == bundle.tie and result.lie == bundle.lie

  if bundle.plaited() <= shortest_plait { return bundle }
  plaits = caught.filter_map(strand => most_with_tuft(bundle, strand)).sorted()
  enough = plaits.get(plaits.size / 4) else return bundle
  if enough < bundle.plaited() {
    bundle.with_last_band_at(max(enough, shortest_plait))
  } else {
    bundle
  }
}

// How many segments of a strand can be plaited, or none if it's too short for any braid.
fn most_with_tuft(bundle: Bundle, strand: Strand) -> Int? {
  length = in_units(length_when_tied(bundle.tie, strand) else return bundle.plaited())
  path = route(bundle, strand)
  if path_length(path[..=lead_steps + shortest_plait]) + shortest_tail > length { return none }
  Int(shorten(path, max(length - cut_tuft_length, 0.0)).size) - 2 - lead_steps
}

// If its plait has been cut since it was tied, a braid's last band moves up just far enough to keep
// each strand that the shortest braid could. So trimming the new tuft doesn't move it again. Nor
// does it go back down when the strands that it moved up for are cut out of the braid.
pub fn shorten_after_cuts(bundle: Bundle, caught: [Strand]) -> Bundle {
  claim result.tie == bundle.tie and result.lie == bundle.lie
  claim if is_as_tied(bundle.tie, caught) { identical(result, bundle) }
  claim result.plaited() <= bundle.plaited()
  claim if not is_as_tied(bundle.tie, caught) and bundle.tie.most_plaited is some(most) {
    result.plaited() <= most
  }

  if bundle.plaited() <= shortest_plait or is_as_tied(bundle.tie, caught) { return bundle }
  shortest = bundle.with_last_band_at(shortest_plait)
  var braid = copy bundle, left_out = List<Int>()
  if bundle.tie.most_plaited is some(most) and most < bundle.plaited() {
    braid = bundle.with_last_band_at(most)
  }

  for strand in caught {
    cut = strand.cut else continue
    if length_when_tied(bundle.tie, strand) is some(length)
        and not can_hold(bundle, strand, length) {
      left_out.push(cut.root)
    } else if can_hold(shortest, strand, cut.length) {
      while not can_hold(braid, strand, cut.length) {
        braid = bundle.with_last_band_at(braid.plaited() - 1)
      }
    }
  }

  if braid.end.step == bundle.end.step { bundle } else { braid.marked_cut_back(left_out) }
}

// How many segments are still plaited, if cuts have moved the last band up.
pub fn limit_for_next_cut(bundle: Bundle) -> Plaited? {
  if bundle.is_cut_back { bundle.plaited() } else { none }
}
