// Where the hair parts, and which guides a strand may blend. Guides are known here by number.
//
// Each root has a nearest guide, and the roots that share one make up its patch. Two guides are
// neighbors if their patches touch, and a parting runs between neighbors that go opposite ways.
import ./geometry { Point }
import ./guide { Course, Guide }
import ./scalp { adjacent_roots, roots }

fn are_opposite(a: Course, b: Course) -> Bool {
  (a.side(), b.side()) is (some(:left), some(:right)) | (some(:right), some(:left))
    or (a.sweep, b.sweep) is (:out, :forward) | (:forward, :out)
}

claim every a: Course { not are_opposite(a, a) }

claim every a: Course {
  every b: Course { are_opposite(a, b) == are_opposite(b, a) }
}

// The same rule in README.md's words, for the claims. It shares no helper with the code.
spec fn pull_apart(a: Course, b: Course) -> Bool {
  a_goes_left = a.fall == :left or (a.fall is none and a.sweep == :left)
  b_goes_right = b.fall == :right or (b.fall is none and b.sweep == :right)
  (a_goes_left and b_goes_right) or (a.sweep == :out and b.sweep == :forward)
}

// `touching` has each pair of guides whose patches touch, in either order.
pub data Patches { courses: List<Course>, touching: Set<(Int, Int)> }

// `nearest` has the number of each root's nearest guide.
pub fn Patches.new(guides: [Guide], nearest: [Int]) -> Patches {
  claim result.courses == guides.map(guide => guide.course) and touch_as_listed(result, nearest)

  Patches {
    courses: guides.map(guide => guide.course),
    touching: Set.of(adjacent_roots.map(((a, b)) => (nearest[a], nearest[b]))),
  }
}

// Two patches are listed as touching just if they have roots side by side.
pub spec fn touch_as_listed(patches: Patches, nearest: [Int]) -> Bool {
  opaque

  every one: Int {
    every other: Int {
      patches.touching.has((one, other)) == any pair in adjacent_roots {
        nearest.get(pair.0) == one and nearest.get(pair.1) == other
      }
    }
  }
}

pub fn Patches.are_neighbors(self, a: Int, b: Int) -> Bool {
  claim result
    == (0 <= min(a, b)
      and max(a, b) < @courses.size
      and any pair in @touching { pair == (a, b) or pair == (b, a) })

  0 <= a < @courses.size
    and 0 <= b < @courses.size
    and (@touching.has((a, b)) or @touching.has((b, a)))
}

pub fn Patches.are_parted(self, a: Int, b: Int) -> Bool {
  claim if @are_neighbors(a, b) and @courses[a].side() == :left and @courses[b].side() == :right {
    result
  }

  claim if @are_neighbors(a, b) and @courses[a].sweep == :out and @courses[b].sweep == :forward {
    result
  }

  // Nothing else makes a parting, and it's the same from either side.
  claim result
    == (@are_neighbors(a, b)
      and (pull_apart(@courses[a], @courses[b]) or pull_apart(@courses[b], @courses[a])))
  claim if result { @are_neighbors(a, b) and @courses[a] != @courses[b] }

  // Unless one sets off over the face, neighbors that both fall are parted just if the sides
  // differ.
  claim if @are_neighbors(a, b)
      and @courses[a].fall is some(one)
      and @courses[b].fall is some(other) {
    if @courses[a].sweep != :forward and @courses[b].sweep != :forward { result == (one != other) }
  }

  @are_neighbors(a, b) and are_opposite(@courses[a], @courses[b])
}

// Whether two guides go opposite ways, neighbors or not. A tie can gather hair from far apart.
pub fn Patches.are_opposed(self, a: Int, b: Int) -> Bool {
  claim result
    == (@courses.get(a) is some(one)
      and @courses.get(b) is some(other)
      and (pull_apart(one, other) or pull_apart(other, one)))
  claim if @are_parted(a, b) { result }

  @courses.get(a) is some(one) and @courses.get(b) is some(other) and are_opposite(one, other)
}

// Points all along each parting. `nearest` has each strand's nearest guide, rather than each root's
// patch, so that the line goes round lent roots.
pub fn Patches.trace_partings(self, nearest: [Int]) -> List<Point> {
  adjacent_roots
    .filter(((a, b)) => @are_opposed(nearest[a], nearest[b]))
    .map(((a, b)) => (roots[a].at + roots[b].at) / 2.0)
}

// Guides that aren't neighbors never mix, since there could be a parting somewhere between them.
pub fn Patches.can_mix(self, a: Int, b: Int) -> Bool {
  a == b or (@are_neighbors(a, b) and not @are_parted(a, b))
}

// Picks the guides that a strand blends. It stops at the first that can't mix with the nearer ones,
// so a strand beside a parting doesn't reach over it for a friendlier guide beyond.
pub fn Patches.choose_blend(self, nearest_first: [Int]) -> List<Int> {
  claim every a in result {
    every b in result { not @are_parted(a, b) }
  }

  claim every a in result {
    every b in result { a == b or @are_neighbors(a, b) }
  }

  // It takes the nearest guides, and as many of them as it may.
  claim result.size <= nearest_first.size and result == nearest_first[..result.size]
  claim if nearest_first.get(result.size) is some(next) {
    any a in result { not @can_mix(a, next) }
  }

  var chosen = List<Int>()
  for next in nearest_first {
    if not chosen.all(a => @can_mix(a, next)) { break }
    chosen.push(next)
  }

  chosen
}
