import ./hair { Hair }
import ./samples { scribbles }
import ./scalp { roots }
import ./style { Style }

test "a strand with one guide is just as it would be if no other lock had been drawn" {
  set_time_limit(120s)
  var compared = 0
  for seed in 0..20 {
    locks = scribbles(u16(seed)).locks
    if locks.size == 1 { continue }
    alone = locks.map(lock => Hair.grow(Style { locks: [lock] }))
    for i, strand in Hair.grow(Style { locks }).strands {
      [number] = strand.guides else continue
      expect (strand.path, strand.dye) == (alone[number].strands[i].path, locks[number].dye)
      compared += 1
    }
  }

  expect compared > 1000
}

test "the shares of a blend add up to 1, and a nearer guide never has less" (seed: u16) {
  set_time_limit(120s)
  hair = Hair.grow(scribbles(seed))
  for i, strand in hair.strands {
    shares = shares_of(strand.guides, Survey(roots[i].at, hair.guides))
    expect shares.sum().is_near(1.0, 1e-9) and shares.all(share => share > 0.0)
    expect shares == shares.sorted().reversed()
  }
}
