// The setup form as it's typed, and how it's read into a plan and a stock of plates.
import json { Json }
import unicode
import ./length { Height, Length, Positive, Unit, max_ticks }
import ./plan { Girders, Layout, Limits, Plan, Supports }
import ./stroke { has_arrived }

pub table Figure | label: Str           | hint: Str {
  target         | "Target lift"        | "Above the old bearings"
  max_stroke     | "Longest stroke"     | "One jack, in one go"
  across         | "Across"             | "On one support"
  along          | "Along"              | "Under one girder"
  diagonal       | "Diagonal"           | "Any other two jacks"
  max_gap        | "Gap over packing"   | "The most that may be left"
  tolerance      | "Tolerance"          | "Strokes stop this far inside each limit"
  clearance      | "Cribbing clearance" | "How far short of the deck it's built, at zero"
}

pub data PlateRow { thickness: Text = "", count: Text = "" }

pub data Draft {
  name: Text = "",
  unit: Unit = :millimeters,
  supports: Supports = 2,
  girders: Girders = 2,
  figures: Map<Figure, Text> = Map(),
  plates: List<PlateRow> = [PlateRow {}],
}

pub Draft is Json

pub type Place = figure(Figure) | thickness(row: Size) | count(row: Size) | plates
pub data Problem { place: Place, message: Text }

// What the form says. There's a plan only if there are no problems.
pub data Outcome { plan: Plan?, stock: Map<Positive, Size>, problems: List<Problem> }

// Each of the plan's figures is the one that was typed under its label. The labels are written out
// again here, so that a slip in `Figure` can't fool the claim.
spec fn is_as_typed(plan: Plan, draft: Draft) -> Bool {
  plan.unit == draft.unit
    and plan.layout == (Layout { supports: draft.supports, girders: draft.girders })
    and says_under(draft, "Target lift", plan.target)
    and says_under(draft, "Longest stroke", plan.max_stroke)
    and says_under(draft, "Across", plan.limits.across)
    and says_under(draft, "Along", plan.limits.along)
    and says_under(draft, "Diagonal", plan.limits.diagonal)
    and says_under(draft, "Gap over packing", plan.max_gap)
    and says_under(draft, "Tolerance", plan.tolerance)
    and says_under(draft, "Cribbing clearance", plan.clearance)
}

spec fn says_under(draft: Draft, label: Str, length: Int) -> Bool {
  any figure: Figure { figure.label == label and says(draft, figure, length) }
}

// Only the clearance may be left blank, which means zero.
spec fn says(draft: Draft, figure: Figure, length: Int) -> Bool {
  match draft.figures.get(figure) {
    some(typed) if not typed.is_blank() => draft.unit.read(typed) == length
    else => figure.label == "Cribbing clearance" and length == 0
  }
}

pub fn Draft.typed(self, figure: Figure) -> Text { @figures.get(figure) else "" }

pub fn Draft.read(self) -> Outcome {
  claim (result.plan is none) != result.problems.is_empty()
  claim if result.plan is some(plan) {
    is_as_typed(plan, self) and is_as_listed(result.stock, @plates, @unit)
  }

  // The last plates come out once the deck is down. That never leaves a gap wider than allowed.
  claim if result.plan is some(plan) {
    every seats: List<Height> {
      every heights: List<Height> {
        if has_arrived(plan, seats, heights, :down) {
          every jack, height in heights { height - seats[jack] <= plan.max_gap }
        }
      }
    }
  }

  var problems = List<Problem>()
  var values = Map<Figure, Length>()
  for figure in Figure.all {
    invariant every known, value in values { says(self, known, value) }

    if figure is :clearance and @typed(figure).is_blank() {
      values[figure] = 0
      continue
    }

    may_be_zero = figure is :max_gap | :tolerance | :clearance
    values[figure] = read_length(@typed(figure), @unit, may_be_zero) catch mistake {
      problems.push(Problem { place: :figure(figure), message: mistake.message })
      continue
    }
  }

  if problems.is_empty() and tolerance_problem(values) is some(problem) { problems.push(problem) }
  stock = read_plates(@plates, @unit, edit problems)
  if problems.is_empty() and stock.all((_, count) => count == 0) {
    problems.push(Problem { place: :plates, message: "List the plates that are on the truck." })
  }

  Outcome { plan: if problems.is_empty() { @plan_with(values) } else { none }, stock, problems }
}

fn tolerance_problem(values: Map<Figure, Length>) -> Problem? {
  (place, tolerance) = (Place.figure(:tolerance), values[:tolerance])
  if [Figure.across, :along, :diagonal, :target].first_where(it => values[it] <= tolerance)
      is some(figure) {
    return Problem { place, message: "Must be less than “{figure.label}”." }
  }

  // Plan itself allows this, since jobs that were saved with it go on.
  if tolerance > values[:max_gap] {
    return Problem { place, message: "Can't be more than “{Figure.max_gap.label}”." }
  }

  none
}

fn Draft.plan_with(self, values: Map<Figure, Length>) -> Plan {
  name = unicode.trim(@name)
  Plan {
    name: if name.is_empty() { "Unnamed bridge" } else { name },
    unit: @unit,
    layout: Layout { supports: @supports, girders: @girders },
    target: values[:target],
    limits: Limits { across: values[:across], along: values[:along], diagonal: values[:diagonal] },
    max_stroke: values[:max_stroke],
    max_gap: values[:max_gap],
    tolerance: values[:tolerance],
    clearance: values[:clearance],
  }
}

pub fn value_in(plan: Plan, figure: Figure) -> Length {
  match figure {
    :target => plan.target
    :max_stroke => plan.max_stroke
    :across => plan.limits.across
    :along => plan.limits.along
    :diagonal => plan.limits.diagonal
    :max_gap => plan.max_gap
    :tolerance => plan.tolerance
    :clearance => plan.clearance
  }
}

data Mistake { message: Text }

fn read_length(typed: Str, unit: Unit, may_be_zero: Bool) -> Length {
  claim if succeeds { not typed.is_blank() and unit.read(typed) == result }

  if typed.is_blank() { fail Mistake { message: "Fill this in." } }
  value = unit.read(typed) else fail Mistake { message: advice(unit) }
  if value < 0 { fail Mistake { message: "Can't be negative." } }
  if value == 0 and not may_be_zero { fail Mistake { message: "Must be more than zero." } }
  value
}

// What to say about text that isn't a length.
pub fn advice(unit: Unit) -> Text {
  "Enter a number up to {unit.stamp(max_ticks)}, in steps of {unit.finest}."
}

// The stock has each row's count of its thickness, and nothing that no row lists.
spec fn is_as_listed(stock: Map<Positive, Size>, rows: [PlateRow], unit: Unit) -> Bool {
  (every row in rows {
    (row.thickness.is_blank() and row.count.is_blank())
      or (unit.read(row.thickness) is some(thickness)
        and row.count.trim().to_int() is some(count)
        and stock.get(thickness) == count)
  })
    and every thickness, _ in stock {
      any row in rows { unit.read(row.thickness) == thickness }
    }
}

// A row that's wholly blank is skipped.
pub fn read_plates(
  rows: [PlateRow],
  unit: Unit,
  edit problems: List<Problem>,
) -> Map<Positive, Size> {
  claim problems.size >= old problems.size
  claim if problems.size == old problems.size { is_as_listed(result, rows, unit) }

  var stock = Map<Positive, Size>()
  for at, row in rows {
    if row.thickness.is_blank() and row.count.is_blank() { continue }
    thickness = read_length(row.thickness, unit, false) catch mistake {
      problems.push(Problem { place: :thickness(at), message: mistake.message })
      continue
    }

    if stock.has(thickness) {
      problems.push(Problem { place: :thickness(at), message: "That thickness is listed twice." })
    } else if row.count.trim().to_int() is some(count) and 0 <= count <= 9999 {
      stock[thickness] = count
    } else {
      problems.push(Problem { place: :count(at), message: "Enter a whole number up to 9999." })
    }
  }

  stock
}

pub fn problem_at(problems: [Problem], place: Place) -> Text? {
  problems.first_where(problem => problem.place == place)?.message
}

// Made-up figures for the first visit. They're in the order of `Figure`, with no clearance.
pub fn example(unit: Unit) -> Draft {
  figures = match unit {
    :millimeters => ["15", "6", "4", "6", "7", "1.5", "0.5"]
    :inches => ["5/8", "1/4", "0.15", "0.25", "0.28", "0.07", "0.02"]
  }

  plates = match unit {
    :millimeters => [("10", "6"), ("5", "8"), ("2", "12"), ("1", "8")]
    :inches => [("1/2", "6"), ("1/4", "8"), ("1/8", "8"), ("1/16", "8")]
  }

  Draft {
    name: "Mill Creek Bridge (example)",
    unit,
    girders: 3,
    figures: Map.of(Figure.all[..figures.size], figure => (figure, Text(figures[Int(figure)]))),
    plates: plates.map(((thickness, count)) => PlateRow { thickness, count }),
  }
}
