import ./samples { spike }

test "the 24th lock is the last" {
  full = Style { locks: List.filled(23, spike) }.with_lock(spike)
  expect full.with_lock(spike) fails Mistake.too_many_locks
}
