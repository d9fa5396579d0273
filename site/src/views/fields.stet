// Form fields that the setup and the job both use.
import icons { Icon }
import ../rules/draft { PlateRow, Problem, problem_at, read_plates }
import ../rules/length { Positive, Unit }
import ../rules/stack { Pile }

// A phone's number pad has no slash, so inches get the whole keyboard.
pub view LengthField(
  label: Str,
  typed: Text,
  unit: Unit,
  problem: Text?,
  on.typed: Text,
  hint: Str = "",
  may_be_negative: Bool = false,
  ...input,
) {
  <label>
    <span class="caption">{label}</span>
    <span class="input">
      <input
        aria-label={label}
        aria-invalid={problem is not none}
        autocomplete="off"
        inputmode={if unit == :inches or may_be_negative { "text" } else { "decimal" }}
        value={typed}
        on.input={on.typed(value)}
        ...
      />
      <span class="muted">{unit.symbol}</span>
    </span>
    if problem is some(message) {
      <small class="problem">{message}</small>
    } else if not hint.is_empty() {
      <small>{hint}</small>
    }
  </label>
}

pub fn rows_of(unit: Unit, piles: [Pile]) -> List<PlateRow> {
  piles.map(pile => PlateRow { thickness: unit.stamp(pile.thickness), count: "{pile.count}" })
}

pub view PlateRows(edit rows: List<PlateRow>, unit: Unit, problems: List<Problem>) {
  <div class="plate-rows" tabindex="-1">
    <div class="plate-row headings" aria-hidden="true">
      <span>"Thickness"</span>
      <span>"How many"</span>
    </div>
    for at, row in @rows key at {
      count_problem = problem_at(problems, :count(at))
      <div class="plate-row">
        <LengthField
          label="Thickness {at + 1}"
          typed={row.thickness}
          unit={unit}
          problem={problem_at(problems, :thickness(at))}
          on.typed={@rows[at].thickness = value}
        />
        <label>
          <input
            aria-label="Count {at + 1}"
            aria-invalid={count_problem is not none}
            autocomplete="off"
            inputmode="numeric"
            value={edit @rows[at].count}
          />
          if count_problem is some(message) { <small class="problem">{message}</small> }
        </label>
        <button
          type="button"
          class="ghost icon"
          aria-label="Remove plate size {at + 1}"
          on.click={_ = @rows.remove(at)}
        >
          <Icon name={icons.x}/>
        </button>
      </div>
    }
    if problem_at(problems, :plates) is some(message) { <small class="problem">{message}</small> }
    <button type="button" class="ghost" on.click={@rows.push(PlateRow {})}>
      <Icon name={icons.plus}/>
      "Add a plate size"
    </button>
  </div>
}

// Sends how many there are of each thickness, once every row can be read and `objection` has
// nothing to say against them. Its children are its buttons.
pub view PlatesForm(
  unit: Unit,
  first_rows: List<PlateRow>,
  children: view(),
  on.send: Map<Positive, Size>,
  objection: fn(Map<Positive, Size>) -> Text?,
) {
  var rows = first_rows
  var problems = List<Problem>()

  fn submit() {
    var found = List<Problem>()
    counts = read_plates(@rows, unit, edit found)
    if found.is_empty() and objection(counts) is some(message) {
      found.push(Problem { place: :plates, message })
    }

    @problems = found
    if found.is_empty() { on.send(counts) }
  }

  <form on.submit={submit()}>
    <PlateRows rows={edit @rows} unit={unit} problems={@problems}/>
    children()
  </form>
}
