// Ready-made styles, to start from or to use without a pointer.
import ./style { Lock, Skin, Spot, Style }

pub table Idea | label: Str {
  long         | "Long"
  bob          | "Bob"
  spikes       | "Spikes"
}

pub fn Idea.style(self, skin: Skin) -> Style {
  match self {
    :long => Style { locks: waves(), skin }
    :bob => Style { locks: bob(), skin }
    :spikes => Style { locks: spikes(), skin }
  }
}

fn waves() -> List<Lock> {
  on_both_sides(
    Lock.through(
      [(4, -96), (62, -92), (110, -40), (128, 30), (108, 90), (146, 145), (118, 205), (154, 262)],
      dye: :ginger,
    )
  )
}

fn bob() -> List<Lock> {
  side =
    Lock.through([(4, -102), (64, -94), (112, -40), (128, 40), (116, 98), (84, 116)], dye: :black)
  fringe = Lock.through([(22, -74), (28, -18)], dye: :purple)
  on_both_sides(side) + on_both_sides(fringe)
}

fn spikes() -> List<Lock> {
  [
    Lock.through([(-84, -36), (-150, -80), (-186, -140)], dye: :pink),
    Lock.through([(-48, -68), (-90, -140), (-102, -212)], dye: :ginger),
    Lock.through([(0, -80), (0, -240)], dye: :blond),
    Lock.through([(48, -68), (90, -140), (102, -212)], dye: :green),
    Lock.through([(84, -36), (150, -80), (186, -140)], dye: :blue),
  ]
}

fn on_both_sides(lock: Lock) -> List<Lock> {
  [Lock { spots: lock.spots.map(spot => Spot { x: -spot.x, y: spot.y }), dye: lock.dye }, lock]
}
