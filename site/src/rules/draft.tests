import ./rehearsal { Rehearsal }

fn complaints(draft: Draft) -> List<(Place, Text)> {
  outcome = draft.read()
  if outcome.plan is not none { return [] }
  outcome.problems.map(problem => (problem.place, problem.message))
}

fn with_figure(figure: Figure, typed: Str) -> Draft {
  var draft = example(:millimeters)
  draft.figures[figure] = typed
  draft
}

fn with_plates(rows: [(Str, Str)]) -> Draft {
  plates = rows.map(((thickness, count)) => PlateRow { thickness, count })
  Draft { ..example(:millimeters), plates }
}

test "each figure lands in its own place in the plan" {
  plan = with_figure(:max_stroke, "5").read().plan else panic("the example is valid")
  expect plan.limits == Limits { across: 400, along: 600, diagonal: 700 }
  expect (plan.target, plan.max_stroke, plan.max_gap, plan.tolerance) == (1500, 500, 150, 50)
  expect Figure.all.map(figure => value_in(plan, figure)) == [1500, 500, 400, 600, 700, 150, 50, 0]
}

test "both examples can be carried out" (unit: Unit) {
  outcome = example(unit).read()
  var rehearsal = Rehearsal(outcome.plan else panic("the example is valid"), outcome.stock)
  while rehearsal.verdict is none { rehearsal.advance() }
  expect rehearsal.verdict is some(:workable)
}

test "a bad figure is named" {
  expect complaints(with_figure(:target, " ")) == [(:figure(:target), "Fill this in.")]
  expect complaints(with_figure(:along, "0")) == [(:figure(:along), "Must be more than zero.")]
  expect complaints(with_figure(:max_gap, "-1")) == [(:figure(:max_gap), "Can't be negative.")]
  expect complaints(with_figure(:across, "0.5"))
    == [(:figure(:tolerance), "Must be less than “Across”.")]
  expect complaints(with_figure(:tolerance, "0")).is_empty()
}

test "plates are read row by row" {
  stock = with_plates([("5", "2"), ("", ""), ("0.5", " 7 ")]).read().stock
  expect stock.keys() == [500, 50] and stock.values() == [2, 7]
  expect complaints(with_plates([("5", "2"), ("5.0", "1"), ("2", "1.5"), ("", "3")])) == [
    (:thickness(1), "That thickness is listed twice."),
    (:count(2), "Enter a whole number up to 9999."),
    (:thickness(3), "Fill this in."),
  ]
  expect complaints(with_plates([("5", "0")]))
    == [(:plates, "List the plates that are on the truck.")]
}

test "any form has either a plan or a problem" (draft: Draft) {
  outcome = draft.read()
  expect (outcome.plan is none) != outcome.problems.is_empty()
}

test "a blank clearance is zero, as in both examples, and a negative one is refused" {
  expect example(each(Unit.millimeters, :inches)).read().plan?.clearance == 0
  expect with_figure(:clearance, each("", " ", "0")).read().plan?.clearance == 0
  expect with_figure(:clearance, "2.5").read().plan?.clearance == 250
  expect complaints(with_figure(:clearance, "-0.1"))
    == [(:figure(:clearance), "Can't be negative.")]
  expect complaints(with_figure(:clearance, "two")) == [(:figure(:clearance), advice(:millimeters))]
}
