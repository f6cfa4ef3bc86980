// Plans a tie's bundle from the hair that it catches, beginning with the course of its tail.
import ./brushing { keep_off_face }
import ./bundle { Bundle, tail_steps }
import ./catching { catches, fewest_strands }
import ./face { covers_face, is_away_from_face }
import ./geometry { Point, nearest, resample }
import ./parting { Patches }
import ./plait_length { shorten_after_cuts, shorten_when_tied }
import ./routing { tail_at }
import ./strand { Strand }
import ./style { Tie }

// Returns none if there's too little loose hair for the tie to catch.
pub fn plan_bundle(tie: Tie, strands: [Strand], patches: Patches) -> Bundle? {
  claim (result is none) == (strands.count(strand => catches(tie, strand)) < 20)
  claim if result is some(bundle) { bundle.tie == tie }

  // The tail is never an average of hair from both sides of a parting.
  claim before average_tail(followed, _) { go_one_way(followed, patches) }

  // No tail covers the face, unless its tie is near the face or its hair covered it already.
  claim if result is some(bundle) {
    (bundle.lie == :on_purpose)
      == (not is_away_from_face(tie.at.to_point())
        or any strand in strands { catches(tie, strand) and covers_face(strand.path) })
  }

  claim if result is some(bundle) and bundle.lie != :on_purpose {
    every strand in strands {
      not (catches(tie, strand) and covers_face(tail_at(bundle, strand, strand.cut?.length)))
    }
  }

  caught = strands.filter(strand => catches(tie, strand))
  if caught.size < fewest_strands { return none }
  radius = u8((6.0 + F64(caught.size).sqrt() * 0.5).to_int_clamped(6, 20))
  tail = average_tail(choose_followed(caught, patches), tie.at.to_point())
  if not is_away_from_face(tie.at.to_point()) or caught.any(strand => covers_face(strand.path)) {
    tied = shorten_when_tied(Bundle.along(tail, tie, radius, :on_purpose), caught)
    return shorten_after_cuts(tied, caught)
  }

  keep_off_face(tail, tie, radius, caught)
}

// The strands that a tail follows. Hair from both sides of a parting would average out to a stub,
// or hang over the face. So the patch with the most hair in the tie leads, with all that agrees.
fn choose_followed(caught: [Strand], patches: Patches) -> List<Strand> {
  claim go_one_way(result, patches)

  var counts = Map<Int, Int>()
  for strand in caught { counts.get_or_insert(strand.nearest_guide(), 0) += 1 }

  var followed = List<Strand>(), their_guides = Set<Int>()
  for strand in caught.sorted_by(it => -counts[it.nearest_guide()]) {
    invariant every it in followed {
      every a in it.guides { their_guides.has(a) }
    }

    invariant every a in their_guides {
      every b in their_guides { not patches.are_opposed(a, b) }
    }

    var widened = copy their_guides
    for number in strand.guides { widened.add(number) }
    if widened.any(a => widened.any(b => patches.are_opposed(a, b))) { continue }
    their_guides = widened
    followed.push(strand)
  }

  followed
}

spec fn go_one_way(strands: [Strand], patches: Patches) -> Bool {
  every one in strands {
    every other in strands {
      every a in one.guides {
        every b in other.guides { not patches.are_opposed(a, b) }
      }
    }
  }
}

// The way that the strands go on after passing a tie, starting from the tie.
fn average_tail(strands: [Strand], tie: Point) -> List<Point> {
  var tail = List.filled(tail_steps + 1, tie)
  for strand in strands {
    rest = resample(strand.path[nearest(strand.path, tie)..], tail_steps)
    for i, at in rest { tail[i] += (at - rest[0]) / F64(strands.size) }
  }

  tail
}
