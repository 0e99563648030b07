// Makes the model's calls on the real server, and reads its desk back in the model's terms.
import calls { Edit, Seen }
import server/scenarios { TestClient }
import ../../share/ask { Ask }
import ../../share/logger { Need }
import ../../share/sensor { Rate, SensorDetails }
import ../decisions { WholeRun }
import ../desk { Desk, Entry }
import ../requests
import ../runs
import ../sensors
import ../usual_sensors
import ./accounts { signed_in }
import ./model { Call, Card, Model, Person, Probe, Setting, shown_title }
import ./team { Team, monza }

// `clients` has one for each Person, and `sensor_ids` for each Probe.
pub data Bench {
  clients: List<TestClient>,
  sensor_ids: List<Text>,
  run_id: Text,
  request_ids: Map<Text, Text> = Map(),  // by title
}

pub fn Bench.new() -> Bench {
  team = Team()
  Bench {
    clients: [team.ann, team.bo, team.tea, signed_in("admin")],
    sensor_ids: Probe.all.map(probe => team.sensor(probe.sensor_name).id),
    run_id: team.plan("FP1"),
  }
}

fn Bench.needs(self, rates: [Int]) -> List<Need> {
  Probe.all
    .filter(probe => rates[Int(probe)] > 0)
    .map(probe => Need { sensor_id: @sensor_ids[Int(probe)], rate: rates[Int(probe)] })
}

fn Bench.ask(self, title: Str, rates: [Int]) -> Ask {
  Ask { title: shown_title(title), needs: @needs(rates) }
}

fn Bench.entry(self, card: Card) -> Entry {
  Entry {
    id: @request_ids[card.title],
    ask: @ask(card.title, card.rates),
    status: card.status,
    priority: card.priority,
  }
}

fn sensor_details(probe: Probe, setting: Setting) -> SensorDetails {
  usual = usual_sensors.all.first_where(it => it.name == probe.sensor_name) else panic("not usual")
  SensorDetails { ..usual, top_rate: setting.top, standing_rate: Rate.of(setting.standing) }
}

// Returns whether the call was accepted. It has to be that or refused, and never a server's error.
pub fn Bench.send(self, call: Call) -> Bool {
  (client, run_id) = (@clients[Int(call.by_whom)], @run_id)
  reply = match call.action {
    :submit(title, rates) => client.post_call(Server.requests.submit(run_id, @ask(title, rates)))
    :revise(seen, rates) => {
      Entry { id, ask, .. } = @entry(seen)
      client.post_call(Server.requests.revise(run_id, id, Edit.of(ask, @ask(seen.title, rates))))
    }
    :withdraw(seen) => client.post_call(Server.requests.withdraw(run_id, Seen.of(@entry(seen))))
    :approve(seen) =>
      client.post_call(Server.decisions.approve(run_id, Seen.of(seen.map(it => @entry(it)))))
    :swap(seen) =>
      client.post_call(Server.decisions.swap(run_id, Seen.of(seen.map(it => @entry(it)))))
    :defer(seen) => client.post_call(Server.decisions.defer(run_id, Seen.of(@entry(seen)), ""))
    :decline(seen) =>
      client.post_call(Server.decisions.decline(run_id, Seen.of(@entry(seen)), "No."))
    :set_priority(seen, priority) =>
      client.post_call(Server.decisions.set_priority(run_id, Seen.of(@entry(seen)), priority))
    :lock(capacity, seen) => {
      whole = WholeRun { details: monza("FP1", capacity), entries: seen.map(it => @entry(it)) }
      client.post_call(Server.decisions.lock(run_id, Seen.of(whole)))
    }
    :set_capacity(was, now) =>
      client.post_call(Server.runs.update(run_id, Edit.of(monza("FP1", was), monza("FP1", now))))
    :set_retired(probe, is_retired) =>
      client.post_call(Server.sensors.set_retired(@sensor_ids[Int(probe)], is_retired))
    :add_standing => client.post_call(Server.requests.add_standing(run_id))
    :edit_sensor(probe, was, now) => {
      change = Edit.of(sensor_details(probe, was), sensor_details(probe, now))
      client.post_call(Server.sensors.update(@sensor_ids[Int(probe)], change))
    }
  }

  expect reply.status() is 200 | 400 | 403
  reply.status() == 200
}

// Makes the call on both the server and the model, and compares them.
pub fn Bench.step(edit self, edit model: Model, call: Call) {
  expect (call, @send(call)) == (call, model.apply(call))
  board = @check_desk(model, call.by_whom)
  for at, card in model.cards { @request_ids[card.title] = board.requests[at].entry.id }
}

pub fn Bench.desk(self, viewer: Person) -> Desk {
  @clients[Int(viewer)].send(Server.desk.get(@run_id))
}

// Compares all that this person's desk says with the model.
pub fn Bench.check_desk(self, model: Model, viewer: Person) -> Desk {
  board = @desk(viewer)
  expect board.requests.map(it => (it.entry.ask, it.entry.status, it.margin))
    == model.cards.map(card => (@ask(card.title, card.rates), card.status, model.margin(card)))
  expect board.requests.map(it => it.entry.priority) == model.cards.map(card => card.priority)
  expect board.requests.map(it => (it.author.lower_ascii(), it.is_mine))
    == model.cards.map(card => (Text(card.author.name), card.author == viewer))
  expect board.channels.sorted_by(it => it.sensor_id[..])
    == @needs(Probe.all.map(probe => model.rate(probe))).sorted_by(it => it.sensor_id[..])
  expect board.missing == @needs(model.missing_rates())
  expect (board.run.load, board.run.details.capacity) == (model.load(), model.capacity)
  expect board.run.waiting_count == model.cards.count(card => card.status is :waiting)
  expect board.run.approved_count == model.cards.count(card => card.status is :approved)
  expect (board.run.phase is :locked) == model.is_locked
  board
}
