// Which strands lie over which. Only the top few in a tie can be seen, so its colors take turns:
// each lies on top in a stripe that's as wide as its share of the hair.
import ./bundle { Bundle, turn_steps }
import ./geometry { Point }
import ./hair { Hair }
import ./routing { in_plait, phase_of, plait_of }
import ./strand { Strand }
import ./style { Dye }

// The darkest strands are painted first and widest, so that the scalp doesn't show through the
// rest.
pub fn is_undercoat(strand: Strand) -> Bool { strand.quirks.shade < 0.3 }

// This many strands are enough to cover a plait.
const strands_on_plait = 30

// `dyes` has the color of each strand in a tie, with like colors together.
type Stripes { dyes: List<Dye>, lent: Size } where dyes.size > 0

fn Stripes.new(hair: Hair, number: Size) -> Stripes {
  held = hair.strands.filter(strand => strand.bundle == number).map(it => (it.dye, it.is_lent))
  Stripes { dyes: held.map(it => it.0).sorted_by(dye => Int(dye)), lent: held.count(it => it.1) }
}

// `across` runs from 0 to 1.
fn Stripes.dye_at(self, across: F64) -> Dye {
  @dyes[(across * F64(@dyes.size)).to_int_clamped(0, @dyes.size - 1)]
}

// How high a strand lies. A few lent ones would have too thin a stripe, so they go over them all.
fn Stripes.height(self, strand: Strand, across: F64) -> Int {
  if strand.is_lent and @lent * 10 <= @dyes.size { return 2 }
  if strand.dye == @dye_at(across) { 1 } else { 0 }
}

// The numbers of the strands, from the bottom up. A newer lock's loose hair lies over an older
// one's, lent hair over that, tied hair over it all, and a thin tail over a thick one.
pub fn painting_order(hair: Hair) -> List<Int> {
  claim is_permutation(result, range_list(0, hair.strands.size))

  stripes = List.filled_by(hair.bundles.size, number => Stripes(hair, number))
  depths = hair.strands.map(strand => match strand.bundle {
    none => (Int(strand.is_lent), 0, not is_undercoat(strand), strand.dye_guide(hair.guides))
    some(number) => (
      2,
      -Int(hair.bundles[number].top.radius),
      not is_undercoat(strand),
      stripes[number].height(strand, strand.quirks.stray),
    )
  })

  List.filled_by(depths.size, i => Int(i)).sorted_by(i => depths[i])
}

// What shows of a plait where it's on top: a shadow's color, and strands from the bottom up.
pub data Plait { shadow: Dye, strands: List<Int> }

// A braid's stripes run across its three plaits, so a color that's a third of it fills one.
pub fn plaits_of(hair: Hair, number: Size) -> List<Plait> {
  stripes = Stripes(hair, number)
  List.filled_by(3, plait => {
    var members = List<Int>()
    for i, strand in hair.strands {
      if strand.bundle == number and plait_of(strand) == plait and not is_undercoat(strand) {
        members.push(i)
      }
    }

    // Their lengths shuffle them, since the order of their roots would favor one side's color.
    members.sort_by(i => {
      strand = hair.strands[i]
      (stripes.height(strand, (F64(plait) + strand.quirks.stray) / 3.0), strand.quirks.length)
    })

    Plait {
      shadow: stripes.dye_at((F64(plait) + 0.5) / 3.0),
      strands: members[max(members.size - strands_on_plait, 0)..],
    }
  })
}

// A stretch where one plait lies over the others, between two of its strands' points.
pub data Crossing { plait: Int, from: Int, to: Int, middle: List<Point> }

// A plait is on top from each edge of the braid to its middle.
pub fn crossings_of(braid: Bundle) -> List<Crossing> {
  quarter = turn_steps / 4
  var found = List<Crossing>()
  for i in 0..braid.plaited() - quarter {
    for plait in 0..3 {
      if phase_of(plait, i) % (quarter * 2) != quarter { continue }
      middle = List.filled_by(quarter + 1, step => in_plait(braid, plait, 0.0, i + step))
      found.push(Crossing {
        plait,
        from: braid.top.step + i - 1,
        to: braid.top.step + i + quarter,
        middle,
      })
    }
  }

  found
}
