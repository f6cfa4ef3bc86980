import ./guide { Sweep }

// Guides in a row, each touching the next.
fn in_a_row(sweeps: [Sweep]) -> Patches {
  courses = sweeps.map(sweep => Course { sweep })
  Patches { courses, touching: Set.of(List.filled_by(sweeps.size - 1, i => (Int(i), i + 1))) }
}

test "only neighbors that sweep opposite ways are parted" {
  patches = in_a_row([:left, :left, :right, :out, :forward])
  expect [0, 1, 2, 3].map(i => patches.are_parted(i, i + 1)) == [false, true, false, true]
  expect patches.are_parted(2, 1) and not patches.are_parted(0, 2)
}

test "a strand blends the guides on its own side" {
  patches = in_a_row([:left, :left, :right, :right])
  expect patches.choose_blend([1, 0, 2, 3]) == [1, 0]
  expect patches.choose_blend([2, 3, 1, 0]) == [2, 3]
  expect patches.choose_blend([2, 1, 3, 0]) == [2]
  expect patches.choose_blend([]) == []
}

test "guides that sweep the same way don't blend across two partings" {
  expect in_a_row([:left, :right, :left]).choose_blend([0, 2, 1]) == [0]
}

test "a fringe blends with one side of a parting or the other, but never both" {
  patches = Patches {
    courses: [Sweep.left, :right, :forward].map(sweep => Course { sweep }),
    touching: Set.of([(0, 1), (0, 2), (2, 1)]),
  }

  expect patches.choose_blend([2, 0, 1]) == [2, 0]
  expect patches.choose_blend([2, 1, 0]) == [2, 1]
}

test "an arch is opposite to a short lock that sweeps the other way, but not to a spike" {
  arch = Course { sweep: :out, fall: :left }
  opposites = Sweep.all.filter(sweep => are_opposite(arch, Course { sweep }))
  expect opposites == [:right, :forward]
}
