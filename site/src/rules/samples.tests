// A small bridge for the rules' tests. Lengths are in hundredths of a millimeter.
import ./length { Height, Positive }
import ./plan { Layout, Limits, Plan }
import ./stack { Pile }

// The three limits differ, so that a test notices if one is used in place of another.
pub const four_jacks = Plan {
  name: "Test bridge",
  unit: :millimeters,
  layout: Layout { supports: 2, girders: 2 },
  target: 1000,
  limits: Limits { across: 350, along: 550, diagonal: 650 },
  max_stroke: 500,
  max_gap: 100,
  tolerance: 50,
}

pub const at_zero: List<Height> = [0, 0, 0, 0]

pub fn stock_of(pairs: [(Positive, Size)]) -> Map<Positive, Size> { Map.of(pairs, pair => pair) }

pub fn piles_of(pairs: [(Positive, Size)]) -> List<Pile> {
  pairs.map(((thickness, count)) => Pile { thickness, count })
}

pub const plenty = stock_of([(500, 8), (200, 8), (100, 4)])

pub const noon = Moment.from_ms(1_799_409_600_000)
