// Puts the log into words, for the screen and for a spreadsheet.
import csv
import fields
import ./rules/job { Job }
import ./rules/length { Height }
import ./rules/log { Breach, Event, Reading, Restack }
import ./rules/plan { Plan }
import ./rules/stack { Pile }
import ./rules/stroke { Stroke }
import ./wording { describe_breach, describe_figures, describe_stack, describe_stroke, list_piles }

pub data Line { number: Int, at: Moment, kind: Text, details: Text, gauges: Text }
pub Line is fields.Fields

pub fn lines(job: Job) -> List<Line> {
  List.filled_by(job.log.size, index => {
    entry = job.log[index]
    readings = heights_in(entry.event)
    gauges = List.filled_by(readings.size, jack => {
      // The space doesn't break, which keeps a jack's name beside its reading.
      "{job.plan.layout.jack_name(jack)}\u{a0}{job.plan.unit.number(readings[jack])}"
    })

    Line {
      number: index + 1,
      at: entry.at,
      kind: kind_of(entry.event),
      details: describe(job.plan, entry.event),
      gauges: gauges.join(" · "),
    }
  })
}

// Each gauge gets a column of its own.
pub fn to_csv(job: Job) -> Text {
  (layout, unit) = (job.plan.layout, job.plan.unit)
  var writer = csv.Writer.for_people(',')
  gauges = List.filled_by(layout.jack_count(), jack => "{layout.jack_name(jack)} ({unit.symbol})")
  writer.write_row(["No.", "Time (UTC)", "Entry", "Details"] + gauges)
  for index, line in lines(job) {
    readings = heights_in(job.log[index].event).map(height => unit.number(height))
    blanks = List.filled(gauges.size - readings.size, Text(""))
    writer.write_row(["{line.number}", "{line.at}", line.kind, line.details] + readings + blanks)
  }

  // Excel needs this mark to read the text as UTF-8.
  "\u{feff}{writer.take_text()}"
}

fn heights_in(event: Event) -> List<Height> {
  if event is :gauges_read(reading) { reading.heights } else { [] }
}

fn kind_of(event: Event) -> Str {
  match event {
    :started(_) => "Start"
    :gauges_read(reading) if not reading.breaches.is_empty() => "Halt"
    :gauges_read(reading) => if reading.stroke is none { "Reading" } else { "Stroke" }
    :packed(_) => "Packing"
    :released(_) => "Release"
    :turned(_) => "Turn"
    :recounted(_) => "Recount"
    :restated(_) => "Stack"
    :seats_set(_) => "Seats"
    :picked(_, _) => "Pick"
    :halted_on_opening(_) => "Halt"
  }
}

fn describe(plan: Plan, event: Event) -> Text {
  match event {
    :started(piles) => "{plan.name}. {describe_figures(plan)} {describe_truck(plan, piles)}"
    :gauges_read(reading) => describe_reading(plan, reading)
    :packed(changes) => describe_changes(plan, changes)
    :released(release) => "Cleared by {release.by}. {release.reason}".trim()
    :turned(:up) => "Going back up."
    :turned(:down) => "Beginning the descent."
    :recounted(piles) => describe_truck(plan, piles)
    :restated(change) => "{plan.layout.jack_name(change.jack)} restated: "
      + "{describe_stack(plan.unit, change.after)}. "
      + "It was: {describe_stack(plan.unit, change.before)}."
    :seats_set(seats) => describe_seats(plan, seats)
    :picked(jack, dropped) =>
      "Picked {plan.layout.jack_name(jack)} in place of {plan.layout.jack_name(dropped)}."
    :halted_on_opening(found) => with_reasons(plan, "Halted when the saved job was opened.", found)
  }
}

fn describe_truck(plan: Plan, piles: [Pile]) -> Text {
  "On the truck: {list_piles(plan.unit, piles)}."
}

fn describe_seats(plan: Plan, seats: [Height]) -> Text {
  named = List.filled_by(seats.size, jack => {
    "{plan.layout.jack_name(jack)} {plan.unit.show(seats[jack])}"
  })

  "Seats set: {named.join(", ")}."
}

fn describe_changes(plan: Plan, changes: [Restack]) -> Text {
  if changes.is_empty() { return "Confirmed, with no plates changed." }
  changes
    .map(
      change => "{plan.layout.jack_name(change.jack)}: {describe_stack(plan.unit, change.after)}."
    )
    .join(" ")
}

fn describe_reading(plan: Plan, reading: Reading) -> Text {
  outcome = match reading.stroke {
    some(stroke) =>
      "{describe_stroke(plan, stroke)}: {describe_landing(plan, stroke, reading.heights)}."
    none => "Gauges read."
  }

  with_reasons(plan, outcome, reading.breaches)
}

fn with_reasons(plan: Plan, outcome: Text, breaches: [Breach]) -> Text {
  ([outcome] + breaches.map(breach => describe_breach(plan, breach))).join(" ")
}

fn describe_landing(plan: Plan, stroke: Stroke, heights: [Height]) -> Text {
  miss = heights[stroke.jack] - stroke.to
  if miss == 0 { return "on the mark" }
  "{plan.unit.show(miss.abs())} {if miss > 0 { "high" } else { "low" }}"
}
