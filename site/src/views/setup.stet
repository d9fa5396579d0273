// The first screen, where the crew enters the engineer's figures and sees the job rehearsed.
import storage
import ../rules/draft { Draft, Figure, Problem, example, problem_at }
import ../rules/length { Unit }
import ../rules/plan { max_girders, max_supports }
import ../session
import ./fields { LengthField, PlateRows }
import ./preview { Preview }

live saved_draft = storage.slot("draft", example(:millimeters), on.outside_change: catch_up())
var draft = @saved_draft.value

fn catch_up() { @draft = @saved_draft.value }

// A draft that came from another tab isn't saved again, since that tab may have typed more since.
task keep_draft {
  restart on @draft

  if @draft != @saved_draft.value { @saved_draft.set(@draft) }
}

pub view Setup() {
  live outcome = @draft.read()

  <main class="setup">
    <hgroup>
      <p class="kicker">"Bridge Jacking Sequence"</p>
      <h1>"Raise the deck one stroke at a time"</h1>
      <p>
        "Enter your engineer's figures and the plates on the truck. You'll be told which jack to pump, how far, and what to pack under the deck, all the way up and down again."
      </p>
    </hgroup>
    if session.is_unreadable {
      <p class="alert danger" role="alert">
        "The saved job couldn't be read. If a deck is on its jacks, stop and call your engineer, since a new job starts from zero."
      </p>
    }
    <div class="form">
      <BridgeFields form={edit @draft}/>
      <Figures form={edit @draft} problems={@outcome.problems}/>
      <section class="panel">
        <h2>"Plates on the truck"</h2>
        <PlateRows rows={edit @draft.plates} unit={@draft.unit} problems={@outcome.problems}/>
      </section>
    </div>
    <Preview outcome={@outcome}/>
  </main>
}

view BridgeFields(edit form: Draft) {
  // Typed figures are never converted, but the untouched example is swapped for one that suits.
  fn choose(unit: Unit) {
    if @form == example(@form.unit) { @form = example(unit) } else { @form.unit = unit }
  }

  <section class="panel">
    <header>
      <h2>"The bridge"</h2>
      if @form == example(@form.unit) {
        <button class="small" on.click={@form = Draft { unit: @form.unit }}>
          "Clear the example"
        </button>
      } else if @form == (Draft { unit: @form.unit }) {
        <button class="small" on.click={@form = example(@form.unit)}>"Fill in an example"</button>
      }
    </header>
    <label>"Name" <input autocomplete="off" maxlength="80" value={edit @form.name}/></label>
    <div class="fields">
      <label>
        "Supports"
        <select value={edit @form.supports}>
          for count in 2..=max_supports { <option value="{count}">"{count}"</option> }
        </select>
      </label>
      <label>
        "Jacks on each"
        <select value={edit @form.girders}>
          for count in 2..=max_girders { <option value="{count}">"{count}"</option> }
        </select>
      </label>
      <label>
        "Units"
        <select value={@form.unit} on.change={choose(value)}>
          for unit in Unit.all { <option value={unit.name}>{unit.label}</option> }
        </select>
      </label>
    </div>
  </section>
}

view Figures(edit form: Draft, problems: List<Problem>) {
  <section class="panel">
    <h2>"The engineer's figures"</h2>
    <FigureRow figures={[Figure.target, :max_stroke]} form={edit @form} problems={problems}/>
    <h3>"Permitted height difference"</h3>
    <FigureRow figures={[Figure.across, :along, :diagonal]} form={edit @form} problems={problems}/>
    <h3>"Margins"</h3>
    <FigureRow figures={[Figure.max_gap, :tolerance]} form={edit @form} problems={problems}/>
    <h3>"Room for shorter bearings"</h3>
    <FigureRow figures={[Figure.clearance]} form={edit @form} problems={problems}/>
  </section>
}

view FigureRow(figures: List<Figure>, edit form: Draft, problems: List<Problem>) {
  <div class="fields">
    for figure in figures {
      <LengthField
        label={figure.label}
        hint={figure.hint}
        typed={@form.typed(figure)}
        unit={@form.unit}
        problem={problem_at(problems, :figure(figure))}
        on.typed={@form.figures[figure] = value}
      />
    }
  </div>
}
