// Sentences that more than one part of the page uses.
import ./rules/backup { Shortage }
import ./rules/plan { Plan }
import ./rules/stroke { Stroke }

pub fn verb_for(stroke: Stroke) -> Str {
  if stroke.to > stroke.from { "Raise" } else { "Lower" }
}

pub fn describe_stroke(plan: Plan, stroke: Stroke) -> Text {
  "{verb_for(stroke)} {plan.layout.jack_name(stroke.jack)} to {plan.unit.show(stroke.to)}"
}

pub fn describe_shortage(plan: Plan, shortage: Shortage) -> Text {
  jack = plan.layout.jack_name(shortage.jack)
  (height, reach) = (plan.unit.show(shortage.height), plan.unit.show(shortage.reach))
  "With {jack} at {height}, the plates only stack to {reach}. "
    + "The gap may be {plan.unit.show(plan.max_gap)} at most."
}
