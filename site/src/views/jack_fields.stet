// The parts of a form that takes a length for every jack.
import ../rules/length { Height, Unit }
import ../rules/plan { Layout, Plan }
import ./fields { LengthField }

// What's been typed for each jack. No mistake is pointed out until the form has been sent.
pub data JackEntries { typed: List<Text>, was_sent: Bool = false }

// This is none unless every entry can be read.
pub fn JackEntries.lengths(self, unit: Unit) -> List<Height>? {
  lengths = @typed.filter_map(text => unit.read(text))
  if lengths.size == @typed.size { lengths } else { none }
}

pub fn JackEntries.send(edit self, unit: Unit) -> List<Height>? {
  @was_sent = true
  @lengths(unit)
}

// Has a cell for each of this support's jacks.
pub view SupportRow(layout: Layout, support: Int, cell: view(Size), ...div) {
  <div class="jacks" role="group" aria-label={layout.support_name(support)} ...>
    for girder in 0..layout.girders { cell(layout.jack_at(support, girder)) }
  </div>
}

// It's labeled with the noun and the jack's name, as in "Gauge A1".
pub view JackField(
  plan: Plan,
  noun: Str,
  jack: Size,
  edit entries: JackEntries,
  if_blank: Str,
  if_unreadable: Str,
  may_be_negative: Bool,
) {
  typed = @entries.typed[jack]
  is_mistaken = @entries.was_sent and plan.unit.read(typed) is none
  message = if typed.is_blank() { if_blank } else { if_unreadable }

  <LengthField
    label="{noun} {plan.layout.jack_name(jack)}"
    typed={typed}
    unit={plan.unit}
    problem={if is_mistaken { Text(message) } else { none }}
    may_be_negative={may_be_negative}
    on.typed={@entries.typed[jack] = value}
  />
}
