// Sentences that more than one part of the page uses.
import ./rules/backup { Shortage }
import ./rules/draft { Figure, value_in }
import ./rules/length { Unit }
import ./rules/log { Breach }
import ./rules/order { verb_for }
import ./rules/plan { Plan }
import ./rules/stack { Pile, Stack }
import ./rules/stroke { Stroke }

pub fn describe_stroke(plan: Plan, stroke: Stroke) -> Text {
  "{verb_for(stroke)} {plan.layout.jack_name(stroke.jack)} to {plan.unit.show(stroke.to)}"
}

pub fn describe_shortages(plan: Plan, shortages: [Shortage]) -> Text {
  places = shortages.map(shortage => {
    jack = plan.layout.jack_name(shortage.jack)
    (height, reach) = (plan.unit.show(shortage.height), plan.unit.show(shortage.reach))
    "With {jack} at {height}, the plates only stack to {reach}."
  })

  "{places.join(" ")} The gap may be {plan.unit.show(plan.max_gap)} at most."
}

// Such as "1 × 5 mm, 2 × 2 mm".
pub fn list_piles(unit: Unit, piles: [Pile]) -> Text {
  piles.map(pile => "{pile.count} × {unit.stamp(pile.thickness)} {unit.symbol}").join(", ")
}

// Such as "5 + 2 + 2 = 9.0 mm", from the bottom plate up.
pub fn describe_stack(unit: Unit, stack: Stack) -> Text {
  if stack.plates.is_empty() { return "No plates" }
  if stack.plates.size == 1 { return "One plate, {unit.show(stack.height)}" }
  "{stack.plates.map(plate => unit.stamp(plate)).join(" + ")} = {unit.show(stack.height)}"
}

// A sentence to follow a stack's height. With no clearance, that height says where its top is.
pub fn describe_top(plan: Plan, top: Int) -> Text {
  if plan.clearance == 0 { "" } else { " That stack's top is {plan.unit.show(top)} on the gauge." }
}

pub fn describe_figures(plan: Plan) -> Text {
  Figure.all.map(figure => "{figure.label} {plan.unit.show(value_in(plan, figure))}.").join(" ")
}

pub fn describe_breach(plan: Plan, breach: Breach) -> Text {
  (layout, unit) = (plan.layout, plan.unit)
  match breach {
    :too_far_apart(spread) => {
      (high, low) = (layout.jack_name(spread.high), layout.jack_name(spread.low))
      relation = layout.relation(spread.high, spread.low)
      "{high} is {unit.show(spread.difference)} above {low}. "
        + "The {relation.name} limit is {unit.show(plan.limits.of(relation))}."
    }
    :below_packing(jack, packed_to) => {
      (name, height) = (layout.jack_name(jack), unit.show(packed_to + plan.clearance))
      "{name} reads lower than its {height} of packing.{describe_top(plan, packed_to)}"
    }
    :below_zero(jack) => "{layout.jack_name(jack)} reads below zero."
    :below_seat(jack, seat) => "{layout.jack_name(jack)} reads below its seat of {unit.show(seat)}."
  }
}
