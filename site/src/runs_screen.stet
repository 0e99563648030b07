// The first screen has the runs that are open for requests, and then the earlier ones.
import fields
import icons { Icon }
import locale
import time
import extra/data_table { DataTable }
import ../../src/account
import ../../src/runs { RunSummary }
import ./common/gauge { Gauge }
import ./common/wording { dated_label, samples }
import ./layout { Shell }
import ./run_form { NewRunDialog }

view RunsScreen() at "/" in Shell {
  live all_runs = await Server.runs.list()
  live is_staff = await Server.account.is_staff()
  live open_runs = @all_runs.filter(run => run.phase is :open)
  live closed_runs = @all_runs.filter(run => run.phase is not :open)
  var is_planning = false

  <title>"Practice runs"</title>
  <header>
    <hgroup>
      <h1>"Practice runs"</h1><p>"Choose a run to see what room is left on its logger."</p>
    </hgroup>
    if @is_staff {
      <button class="primary" on.click={@is_planning = true}>
        <Icon name={icons.plus}/>"Plan a run"
      </button>
    }
  </header>
  if @open_runs.is_empty() {
    <p class="empty">"No run is open for requests. A telemetry engineer can plan one."</p>
  } else {
    <ul class="run-cards">
      for run in @open_runs { <RunCard run={run}/> }
    </ul>
  }
  if not @closed_runs.is_empty() { <ClosedRuns closed={@closed_runs}/> }
  if @is_planning {
    <NewRunDialog latest={@all_runs.last()?.details} on.close={@is_planning = false}/>
  }
}

view RunCard(run: RunSummary) {
  live details = run.details

  <li>
    <a class="card run-card" href="/runs/{run.id}" aria-label={dated_label(@details)}>
      <p class="eyebrow">"{@details.circuit} · {locale.date(@details.day)}"</p>
      <h2>{@details.name}</h2>
      <p class="room">
        <strong>{(@details.capacity - run.load).with_commas()}</strong>
        " of {samples(@details.capacity)} free"
      </p>
      <Gauge load={run.load} capacity={@details.capacity}/>
      <p class="row">
        <span class="badge" class.warning={run.waiting_count > 0}>
          "{run.waiting_count} waiting"
        </span>
        <span class="badge">"{run.approved_count} approved"</span>
      </p>
    </a>
  </li>
}

data RunRow {
  id: Text,
  name: Text,
  circuit: Text,
  day: time.Date,
  phase: Text,
  load: Int,
  capacity: Int,
}

RunRow is fields.Fields

fn RunRow.new(run: RunSummary) -> RunRow {
  RunRow {
    id: run.id,
    name: run.details.name,
    circuit: run.details.circuit,
    day: run.details.day,
    phase: run.phase.label,
    load: run.load,
    capacity: run.details.capacity,
  }
}

view ClosedRuns(closed: List<RunSummary>) {
  live rows = closed.map(run => RunRow(run))
  live columns = [
    data_table.column("name", "Run"),
    data_table.column("circuit", "Circuit", filter: true),
    data_table.column("day", "Date"),
    data_table.column("phase", "Status"),
    data_table.column("load", "Samples/s"),
    data_table.column("capacity", "Capacity"),
  ]
  live table = data_table.table(@rows, row => row.id, @columns, default_sort: "-day")

  <section>
    <h2>"Locked and past runs"</h2>
    <DataTable table={@table} label="Locked and past runs">
      view cell(row, field) {
        match field {
          "name" => <a class="row-link" href="/runs/{row.id}">{row.name}</a>
          "day" => "{locale.date(row.day)}"
          "load" => "{row.load.with_commas()}"
          "capacity" => "{row.capacity.with_commas()}"
          else => "{@table.cell_text(row, field)}"
        }
      }
    </DataTable>
  </section>
}
