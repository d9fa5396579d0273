// The job's log, and the figures that it follows.
import browser
import icons { Icon }
import locale
import extra/data_table
import widgets/tabs
import ../logbook
import ../rules/draft { Figure, value_in }
import ../rules/job { Job }
import ../rules/plan { Plan }
import ../session
import ./history { History }

table Sheet | label: Str {
  log       | "Log"
  chart     | "Chart"
  figures   | "Figures"
}

pub fn download_log(job: Job) {
  name = if session.is_practice { "practice-log.csv" } else { "jacking-log.csv" }
  Files.download(File([logbook.to_csv(job)], name))
}

pub view Records(job: Job) {
  var sheet = Sheet.log

  <section class="panel records">
    <header>
      <tabs.Tabs
        id="records"
        aria-label="Records"
        items={Sheet.all}
        selected={@sheet}
        on.select={@sheet = value}
      >
        view label(tab) { {tab.label} }
      </tabs.Tabs>
      <button on.click={download_log(job)}><Icon name={icons.download}/>"Download the log"</button>
    </header>
    <tabs.Panel id="records">
      match @sheet {
        :log => <LogTable job={job}/>
        :chart => <History job={job}/>
        :figures => <Figures plan={job.plan}/>
      }
    </tabs.Panel>
  </section>
}

view LogTable(job: Job) {
  live columns = [
    data_table.column("number", "No.", numeric: true),
    data_table.column("at", "Time", sortable: false),
    data_table.column("kind", "Entry"),
    data_table.column("details", "Details", sortable: false, cell_class: "prose-cell"),
    data_table.column(
      "gauges",
      "Gauges ({job.plan.unit.symbol})",
      sortable: false,
      cell_class: "prose-cell",
    ),
  ]
  live lines = logbook.lines(job)
  live table = data_table.table(@lines, line => "{line.number}", @columns, default_sort: "-number")

  <data_table.Table table={@table} label="Log">
    view cell(line, field) {
      match field {
        "at" => "{locale.date_time(line.at, date_style: :month_and_day)}"
        "kind" => <span
          class="badge"
          class.danger={line.kind == "Halt"}
          class.primary={line.kind == "Stroke"}
        >
          {line.kind}
        </span>
        "details" => <span class="details">{line.details}</span>
        else => "{@table.cell_text(line, field)}"
      }
    }
  </data_table.Table>
  <data_table.Footer table={@table}/>
}

view Figures(plan: Plan) {
  <dl class="figures">
    for figure in Figure.all {
      <div>
        <dt>{figure.label}</dt>
        <dd class="value">{plan.unit.show(value_in(plan, figure))}</dd>
        <dd class="muted">{figure.hint}</dd>
      </div>
    }
  </dl>
}
