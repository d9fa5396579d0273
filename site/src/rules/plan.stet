// The bridge's jacks, and the figures that the engineer gave for lifting it.
import ./length { Length, Positive, Unit }
import ./stack { Stack }

pub const max_supports = 4
pub const max_girders = 5

pub type Supports = Int where 2 <= it <= max_supports
pub type Girders = Int where 2 <= it <= max_girders

// There's a jack wherever a girder crosses a support, which is an abutment or a pier. Jacks are
// numbered from 0, a support at a time, and the crew knows them as A1, A2, B1 and so on.
pub data Layout { supports: Supports, girders: Girders }

pub fn Layout.jack_count(self) -> Size { @supports * @girders }
pub fn Layout.support_of(self, jack: Int) -> Int { jack / @girders }
pub fn Layout.girder_of(self, jack: Int) -> Int { jack % @girders }
pub fn Layout.jack_at(self, support: Int, girder: Int) -> Int { support * @girders + girder }

pub fn support_letter(support: Int) -> Str { ["A", "B", "C", "D"][support] }

pub fn Layout.jack_name(self, jack: Int) -> Text {
  // The letter is the support's and the digit is the girder's, as the limits count them.
  claim if 0 <= jack < @supports * @girders {
    result.size == 2 and result[0] == 'A' + jack / @girders and result[1] == '1' + jack % @girders
  }

  "{support_letter(@support_of(jack))}{@girder_of(jack) + 1}"
}

// The gauge that's labeled for a support and a girder is that jack's, and no other's.
pub proof fn each_place_has_its_own_jack(layout: Layout, support: Int, girder: Int) {
  require 0 <= support < layout.supports and 0 <= girder < layout.girders

  spec jack = layout.jack_at(support, girder)
  claim 0 <= jack < layout.jack_count()
  claim layout.support_of(jack) == support and layout.girder_of(jack) == girder
}

pub fn Layout.support_name(self, support: Int) -> Text {
  kind = if support == 0 or support == @supports - 1 { "Abutment" } else { "Pier" }
  "{kind} {support_letter(support)}"
}

// Two jacks are on one support, under one girder, or neither. So no pair is without a limit.
pub table Relation | label: Str {
  across           | "Across"
  along            | "Along"
  diagonal         | "Diagonal"
}

pub fn Layout.relation(self, a: Int, b: Int) -> Relation {
  if @support_of(a) == @support_of(b) { return :across }
  if @girder_of(a) == @girder_of(b) { :along } else { :diagonal }
}

// The largest permitted difference in height between two jacks.
pub data Limits { across: Positive, along: Positive, diagonal: Positive }

pub fn Limits.of(self, relation: Relation) -> Positive {
  match relation {
    :across => @across
    :along => @along
    :diagonal => @diagonal
  }
}

pub fn Limits.tightest(self) -> Int { min(@across, min(@along, @diagonal)) }

pub data Plan {
  name: Text,
  unit: Unit,
  layout: Layout,
  target: Positive,
  limits: Limits,
  max_stroke: Positive,
  // How far the deck may stand above its packing before another lift.
  max_gap: Length,
  // How closely a jack can be stopped. Strokes keep this far inside each limit, and a jack that's
  // this near its goal has arrived.
  tolerance: Length,
  // How far short of the deck the cribbing is built, at zero.
  clearance: Length = 0,
} where tolerance < limits.tightest() and tolerance < target

pub fn Plan.limit_between(self, a: Int, b: Int) -> Positive { @limits.of(@layout.relation(a, b)) }

// What a gauge reads with the deck resting on this stack, or on the cribbing if it has no plates.
pub fn Plan.top_of(self, stack: Stack) -> Int { stack.height - @clearance }
