// The people and the data that scenes start from.
import calls { Edit, ExportCall, Seen }
import time
import server/scenarios { TestClient }
import ../../share/ask { Ask, Note, Priority, Status }
import ../../share/logger { Need }
import ../../share/run_details { RunDetails }
import ../../share/sensor { Rate, SensorDetails }
import ../decisions { WholeRun }
import ../desk { Desk, Entry, ListedRequest }
import ../requests
import ../runs
import ../sensors { ListedSensor }
import ./accounts { invited }

// Tea is the telemetry engineer, and Ann and Bo are engineers.
pub data Team { tea: TestClient, ann: TestClient, bo: TestClient }

pub fn Team.new() -> Team {
  team = Team { tea: invited("tea", :telemetry).0, ann: invited("ann").0, bo: invited("bo").0 }
  team.tea.send(Server.sensors.add_usual())
  team
}

// ## Sensors

pub fn Team.sensor(self, name: Str) -> ListedSensor {
  catalog = @tea.send(Server.sensors.list())
  copy (catalog.first_where(it => it.details.name == name) else panic("no such sensor"))
}

pub fn Team.set_retired(self, name: Str, is_retired: Bool) {
  @tea.send(Server.sensors.set_retired(@sensor(name).id, is_retired))
}

// Saves the sensor's form, as telemetry.
fn Team.edit_sensor(self, name: Str, change: fn(edit SensorDetails)) {
  ListedSensor { id, details, .. } = @sensor(name)
  var changed = copy details
  change(edit changed)
  _ = @tea.send(Server.sensors.update(id, Edit.of(details, changed)))
}

pub fn Team.rename(self, name: Str, new_name: Str) {
  @edit_sensor(name, details => { details.name = new_name })
}

pub fn Team.set_top_rate(self, name: Str, rate: Rate) {
  @edit_sensor(name, details => { details.top_rate = rate })
}

pub fn Team.set_standing_rate(self, name: Str, rate: Rate?) {
  @edit_sensor(name, details => { details.standing_rate = rate })
}

pub fn Team.with_standing_rates() -> Team {
  team = Team()
  team.set_standing_rate("Oil pressure", 100)
  team.set_standing_rate("Water temperature", 10)
  team.set_standing_rate("Yaw rate", 50)
  team
}

// A sensor that isn't among the usual ones.
pub fn new_sensor(name: Str, top_rate: Rate = 1_000, standing_rate: Rate? = none) -> SensorDetails {
  SensorDetails { name, system: :powertrain, top_rate, standing_rate }
}

pub const name_is_taken = "There's already a sensor with that name."

// ## Runs and requests

// A scene starts on 1 March.
pub fn monza(name: Str, capacity: Int = 1_000, day: Str = "2027-03-05") -> RunDetails {
  RunDetails {
    name,
    circuit: "Monza",
    day: time.Date.parse(day) else panic("not a date"),
    capacity,
  }
}

// Returns the id of a new run, which has room for 1,000 samples/s.
pub fn Team.plan(self, name: Str) -> Text { @tea.send(Server.runs.plan(monza(name))) }

// Each need is a sensor's name and a rate.
pub fn Team.ask(self, title: Str, needs: [(Str, Int)]) -> Ask {
  Ask { title, needs: needs.map(((name, rate)) => Need { sensor_id: @sensor(name).id, rate }) }
}

// Returns the new request's id.
pub fn Team.submit(self, author: TestClient, run_id: Str, title: Str, needs: [(Str, Int)]) -> Text {
  author.send(Server.requests.submit(run_id, @ask(title, needs)))
}

pub fn Team.desk(self, run_id: Str) -> Desk { @tea.send(Server.desk.get(run_id)) }

pub fn Team.entry(self, run_id: Str, id: Str) -> Entry {
  board = @desk(run_id)
  copy (board.requests.first_where(it => it.entry.id == id) else panic("no such request")).entry
}

// The only request that has this title, as telemetry sees it.
pub fn Team.request(self, run_id: Str, title: Str) -> ListedRequest {
  found = @desk(run_id).requests.filter(it => it.entry.ask.title == title)
  expect (title, found.size) == (title, 1)
  copy found[0]
}

pub fn Team.id_of(self, run_id: Str, title: Str) -> Text { @request(run_id, title).entry.id }

// The titles of the requests that have this status, oldest first.
pub fn Team.titles(self, run_id: Str, status: Status) -> List<Text> {
  @desk(run_id).requests.filter(it => it.entry.status == status).map(it => it.entry.ask.title)
}

// ## Deciding, withdrawing and revising
// Where a function returns a call, that's for the requests as they are now. So a test can send it
// later, as if from an old screen, or as someone who isn't allowed to.

pub fn Team.approval(self, run_id: Str, ids: [Text]) -> ExportCall<()> {
  Server.decisions.approve(run_id, Seen.of(ids.map(id => @entry(run_id, id))))
}

pub fn Team.approve(self, run_id: Str, ids: [Text]) { @tea.send(@approval(run_id, ids)) }

pub fn Team.deferral(self, run_id: Str, id: Str, note: Note = "") -> ExportCall<()> {
  Server.decisions.defer(run_id, Seen.of(@entry(run_id, id)), note)
}

pub fn Team.defer(self, run_id: Str, id: Str, note: Note = "") {
  @tea.send(@deferral(run_id, id, note))
}

pub fn Team.declining(self, run_id: Str, id: Str, reason: Note = "No.") -> ExportCall<()> {
  Server.decisions.decline(run_id, Seen.of(@entry(run_id, id)), reason)
}

pub fn Team.decline(self, run_id: Str, id: Str, reason: Note = "No.") {
  @tea.send(@declining(run_id, id, reason))
}

pub fn Team.ranking(self, run_id: Str, title: Str, priority: Priority) -> ExportCall<()> {
  Server.decisions.set_priority(run_id, Seen.of(@request(run_id, title).entry), priority)
}

pub fn Team.rank(self, run_id: Str, title: Str, priority: Priority) {
  @tea.send(@ranking(run_id, title, priority))
}

pub fn Team.swapping(self, run_id: Str, titles: [Str]) -> ExportCall<()> {
  Server.decisions.swap(run_id, Seen.of(titles.map(title => @request(run_id, title).entry)))
}

pub fn Team.withdrawal(self, run_id: Str, id: Str) -> ExportCall<()> {
  Server.requests.withdraw(run_id, Seen.of(@entry(run_id, id)))
}

pub fn Team.revision(self, run_id: Str, id: Str, needs: [(Str, Int)]) -> ExportCall<Ask> {
  was = @entry(run_id, id).ask
  Server.requests.revise(run_id, id, Edit.of(was, @ask(was.title, needs)))
}

pub fn Team.locking(self, run_id: Str) -> ExportCall<()> {
  board = @desk(run_id)
  entries = board.requests.map(it => it.entry)
  Server.decisions.lock(run_id, Seen.of(WholeRun { details: board.run.details, entries }))
}

// ## Runs to start from

// Returns the id of a run that records 700 of 1,000 samples/s: pitot at 200, ride height at 400 and
// yaw at 100.
pub fn Team.run_with_two_approved(self) -> Text {
  id = @plan("FP1")
  aero = @submit(@ann, id, "Aero map", [("Pitot airspeed", 200), ("Front ride height", 100)])
  bouncing = @submit(@bo, id, "Bouncing", [
    ("Pitot airspeed", 100), ("Front ride height", 400), ("Yaw rate", 100),
  ])
  @approve(id, [aero, bouncing])
  id
}

// The same, with three more requests waiting.
pub fn Team.busy_run(self) -> Text {
  id = @run_with_two_approved()
  _ = @submit(@bo, id, "Drag", [("Pitot airspeed", 150)])
  _ = @submit(@ann, id, "Stall", [("Pitot airspeed", 400), ("Floor pressure", 100)])
  _ = @submit(@bo, id, "Kerbs", [("Front ride height", 650), ("Floor pressure", 100)])
  id
}

// The run with two approved, and only Stall waiting.
pub fn Team.run_with_stall(self) -> Text {
  id = @run_with_two_approved()
  _ = @submit(@ann, id, "Stall", [("Pitot airspeed", 400), ("Floor pressure", 100)])
  id
}

// The same, with Kerbs waiting too.
pub fn Team.run_with_two_waiting(self) -> Text {
  id = @run_with_stall()
  _ = @submit(@bo, id, "Kerbs", [("Front ride height", 650), ("Floor pressure", 100)])
  id
}
