// Ready-made styles, to start from or to use without a pointer.
import ./geometry { ease, point, polar, resample, smooth }
import ./style { Coordinate, Lock, Skin, Spot, Style, Tie, TieKind }

pub table Idea | label: Str {
  long         | "Long"
  bob          | "Bob"
  spikes       | "Spikes"
  pigtails     | "Pigtails"
  braids       | "Braids"
  curls        | "Curls"
}

pub fn Idea.style(self, skin: Skin) -> Style {
  match self {
    :long => Style { locks: waves(), skin }
    :bob => Style { locks: bob(), skin }
    :spikes => Style { locks: spikes(), skin }
    :pigtails => Style { locks: bunches(), ties: pair_of_ties(112, -50, :ponytail), skin }
    :braids => Style { locks: straight(), ties: pair_of_ties(116, 36, :braid), skin }
    :curls => Style { locks: ringlets(), skin }
  }
}

fn waves() -> List<Lock> {
  on_both_sides(
    Lock.through(
      [(4, -96), (62, -92), (110, -40), (128, 30), (108, 90), (146, 145), (118, 205), (154, 262)],
      dye: :ginger,
    )
  )
}

fn bob() -> List<Lock> {
  side =
    Lock.through([(4, -102), (64, -94), (112, -40), (128, 40), (116, 98), (84, 116)], dye: :black)
  fringe = Lock.through([(22, -74), (28, -18)], dye: :purple)
  on_both_sides(side) + on_both_sides(fringe)
}

fn spikes() -> List<Lock> {
  [
    Lock.through([(-84, -36), (-150, -80), (-186, -140)], dye: :pink),
    Lock.through([(-48, -68), (-90, -140), (-102, -212)], dye: :ginger),
    Lock.through([(0, -80), (0, -240)], dye: :blond),
    Lock.through([(48, -68), (90, -140), (102, -212)], dye: :green),
    Lock.through([(84, -36), (150, -80), (186, -140)], dye: :blue),
  ]
}

fn bunches() -> List<Lock> {
  on_both_sides(
    Lock.through([(4, -98), (60, -96), (112, -50), (166, -80), (206, -20), (190, 110)], dye: :pink)
  )
}

fn straight() -> List<Lock> {
  on_both_sides(
    Lock.through([(4, -98), (72, -92), (114, -20), (122, 110), (146, 290)], dye: :blond)
  ) + [Lock.through([(0, -62), (0, -22)], dye: :blond)]
}

// A line that loops round and round on its way down the side of the head.
fn ringlets() -> List<Lock> {
  course = [point(4.0, -100.0), point(84.0, -104.0), point(136.0, -20.0), point(146.0, 150.0)]
  middle = resample(smooth(smooth(course)), 48)
  spots = List.filled_by(middle.size, i => {
    Spot.near(middle[i] + polar(F64(i) * 0.62, 21.0 * ease(F64(i), 2.0, 16.0)))
  })

  on_both_sides(Lock { spots, dye: :brown })
}

fn pair_of_ties(x: Coordinate, y: Coordinate, kind: TieKind) -> List<Tie> {
  [Tie { at: Spot { x: -x, y }, kind }, Tie { at: Spot { x, y }, kind }]
}

fn on_both_sides(lock: Lock) -> List<Lock> { [lock.mirrored(), lock] }
