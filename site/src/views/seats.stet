// The seats that the deck comes down on, and the form that sets them.
import fields
import extra/data_table
import ../rules/draft { advice }
import ../rules/job { Job }
import ../rules/seats { Fault, faults_in }
import ../session
import ./jack_fields { JackEntries, JackField, SupportRow }

data Row { jack: Text, reading: Text, seat: Text }
Row is fields.Fields

// Each jack's latest reading, beside its seat.
pub view SeatTable(job: Job) {
  live unit = job.plan.unit
  live columns = [
    data_table.column("jack", "Jack", sortable: false),
    data_table.column("reading", "Gauge ({@unit.symbol})", sortable: false, numeric: true),
    data_table.column("seat", "Seat ({@unit.symbol})", sortable: false, numeric: true),
  ]
  live rows = List.filled_by(job.seats.size, jack => Row {
    jack: job.plan.layout.jack_name(jack),
    reading: @unit.number(job.heights[jack]),
    seat: @unit.number(job.seats[jack]),
  })

  live table = data_table.table(@rows, row => row.jack, @columns)

  <div class="seats"><data_table.Table table={@table} label="Seats" cards={false}/></div>
}

pub view SetSeats(job: Job) {
  var entries = JackEntries { typed: job.seats.map(seat => job.plan.unit.number(seat)) }
  live faults = match @entries.lengths(job.plan.unit) {
    some(seats) => faults_in(job.plan, seats, job.heights)
    none => List<Fault>()
  }

  fn submit() {
    if @entries.send(job.plan.unit) is some(seats) and @faults.is_empty() {
      session.report(job, :seats_set(seats))
    }
  }

  <p>"A jack's seat is what its gauge reads with the deck on its bearing."</p>
  <form on.submit={submit()}>
    for support in 0..job.plan.layout.supports {
      <SupportRow layout={job.plan.layout} support={support} class="support">
        view cell(jack) {
          name = job.plan.layout.jack_name(jack)
          <JackField
            plan={job.plan}
            noun="Seat"
            jack={jack}
            entries={edit @entries}
            if_blank="{name}'s seat is blank."
            if_unreadable="{name}'s seat can't be read. {advice(job.plan.unit)}"
            may_be_negative={true}
          />
        }
      </SupportRow>
    }
    if @entries.was_sent and not @faults.is_empty() {
      <ul class="faults" role="alert">
        for at, fault in @faults key at { <li class="problem">{explain(job, fault)}</li> }
      </ul>
    }
    <button class="primary large">"Save the seats"</button>
  </form>
}

fn explain(job: Job, fault: Fault) -> Text {
  (plan, layout, unit) = (job.plan, job.plan.layout, job.plan.unit)
  match fault {
    :below_cribbing(jack) => {
      "{layout.jack_name(jack)}'s seat is lower than the cribbing, which is at {unit.show(-plan.clearance)}."
    }
    :above_deck(jack) => {
      "{layout.jack_name(jack)}'s seat is above its latest reading of {unit.show(job.heights[jack])} "
        + "by more than the tolerance."
    }
    :too_far_apart(spread) => {
      (high, low) = (layout.jack_name(spread.high), layout.jack_name(spread.low))
      relation = layout.relation(spread.high, spread.low)
      "The seats of {high} and {low} are too far apart, at {unit.show(spread.difference)}. "
        + "The {relation.name} limit less the tolerance is {unit.show(plan.limits.of(relation) - plan.tolerance)}."
    }
  }
}
