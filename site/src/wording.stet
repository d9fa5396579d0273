// Sentences that more than one part of the page uses.
import ./rules/backup { Shortage }
import ./rules/plan { Plan }

pub fn describe_shortage(plan: Plan, shortage: Shortage) -> Text {
  jack = plan.layout.jack_name(shortage.jack)
  (height, reach) = (plan.unit.show(shortage.height), plan.unit.show(shortage.reach))
  "With {jack} at {height}, the plates only stack to {reach}. "
    + "The gap may be {plan.unit.show(plan.max_gap)} at most."
}
