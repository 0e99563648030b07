// These tests break each rule in rules.stet and invariants.stet on purpose. The mutations never do,
// so nothing else would notice if a rule were weakened or removed.

import random { Rng }
import ../share/ask { Ask, Priority }
import ./helpers/drawing { pick }
import ./helpers/rows { empty_run, request_for }
import ./run { Lock }

const telemetry = Role.telemetry.rank()
const teas_lock = Lock { user_id: "tea", at: Moment.epoch() }
const pitot = Sensor { details: SensorDetails { name: "Pitot", system: :aero, top_rate: 500 } }

// The run has room for 300 samples/s. Ann's request is approved, and Bo's is waiting.
fn sample_state() -> State {
  var sample = State {}, fp1 = empty_run(300)
  fp1.requests["anns"] = request_for("ann", [("pitot", 100)], :approved)
  fp1.requests["bos"] = request_for("bo", [("pitot", 300)])
  sample.sensors.put("pitot", pitot)
  sample.runs.put("fp1", fp1)
  sample
}

// Returns whether the rules let `user_id` make this edit to the sample.
fn is_allowed(user_id: Str, role: Int = 0, make_edit: fn(edit State)) -> Bool {
  before = sample_state()
  var after = copy before, tx = saved_state.fake_tx(user_id, Moment.epoch(), role)
  make_edit(edit after)
  saved_state.run_rules(before, after, edit tx)
  tx.broken_rule is none  // It's an Error, whose text() is the rule's message, or else its name.
}

// The same for an edit to the run. Tea is the only telemetry engineer.
fn may_edit_run(user_id: Str, make_edit: fn(edit Run)) -> Bool {
  is_allowed(user_id, if user_id == "tea" { telemetry } else { 0 }, current => {
    _ = current.runs.update("fp1", fp1 => make_edit(edit fp1))
  })
}

test "only staff can set someone else's name" {
  expect is_allowed("ann", current => current.names.put("ann", "Ann"))
  expect not is_allowed("bo", current => current.names.put("ann", "Ann"))
  expect is_allowed("bo", Role.telemetry.rank(), current => current.names.put("ann", "Ann"))
}

// Adds a member who hasn't a password yet, and returns their id.
fn add_member(edit tx: saved_state.Tx, name: Str, role: Role) -> Text {
  member = members.add_account(edit tx, "{name}@example.com", members.no_password(), database)
  members.set_role(edit tx, member.id, role.rank(), members.allowed_by_app(), database)
  copy member.id
}

test "an invitation ends when its sender loses the right to send it" {
  (sender_role, invitee_role, is_disabled) = (each(Role.all), each(Role.all), each(false, true))
  var before = State {}, tx = saved_state.fake_tx("admin", Moment.epoch(), Role.admin.rank())
  (ugo, xeno) = (add_member(edit tx, "ugo", sender_role), add_member(edit tx, "xeno", invitee_role))
  if is_disabled {
    members.disable(edit tx, ugo, members.allowed_by_app(), database)
  }

  // One with no known sender stands, whatever becomes of the others.
  saved_state.run_rules(before, before, edit tx)
  expect tx.broken_rule is none

  before.senders.put(xeno, ugo)
  saved_state.run_rules(before, before, edit tx)
  may_send = sender_role is :admin or (sender_role, invitee_role) is (:telemetry, :engineer)
  expect (tx.broken_rule is none) == (may_send and not is_disabled)
}

test "only telemetry changes the sensors" {
  retired = Sensor { ..pitot, is_retired: true }
  expect is_allowed("tea", telemetry, current => current.sensors.put("pitot", retired))
  expect not is_allowed("ann", current => current.sensors.put("pitot", retired))
}

// The name as it might be typed or pasted: in other capitals, with any spaces or none between its
// letters, and with marks that aren't drawn.
fn disguise(edit rng: Rng, name: Str) -> Text {
  spaces = ["", "", " ", "  ", "\t", "\n", "\u{a0}", "\u{202f} "]
  marks = ["", "", "", "", "\u{ad}", "\u{200b}", "\u{200e}", "\u{feff}", " ", "\u{3000}"]
  var text = ""
  for letter in "{name} ".chars {
    if letter == ' ' {
      text += pick(edit rng, spaces)
    } else {
      text.push_char(if rng.below(2) == 0 { unicode.upper_char(letter) } else { letter })
    }

    text += pick(edit rng, marks)
  }

  text
}

fn sensor_called(name: sensor.SensorName) -> Sensor {
  Sensor { details: SensorDetails { ..pitot.details, name } }
}

test "no change gives a sensor a name that reads the same as another's" (seed: u32) {
  var rng = random.new(seed), before = State {}
  before.sensors.put("speed", sensor_called(disguise(edit rng, "Velocità ruota 1")))
  before.sensors.put("yaw", sensor_called("Yaw rate"))
  for (name, is_free) in [
    ("Velocità ruota 1", false), ("Velocità ruota 2", true), ("Velocità ruota-1", true),
  ] {
    for id in ["new", "yaw"] {
      var after = copy before, tx = saved_state.fake_tx("tea", Moment.epoch(), telemetry)
      after.sensors.put(id, sensor_called(disguise(edit rng, name)))
      saved_state.run_rules(before, after, edit tx)
      expect (tx.broken_rule is none) == is_free
    }
  }
}

test "a sensor that's asked for keeps its name, and may be slowed" {
  slower = Sensor { details: SensorDetails { ..pitot.details, top_rate: 99 } }
  expect is_allowed("tea", telemetry, current => current.sensors.put("pitot", slower))
  renamed = sensor_called("Yaw")
  expect not is_allowed("tea", telemetry, current => current.sensors.put("pitot", renamed))
  expect not is_allowed("tea", telemetry, current => current.sensors.remove("pitot"))
}

fn standing_at(
  name: sensor.SensorName,
  standing_rate: sensor.Rate?,
  top_rate: sensor.Rate = 500,
) -> Sensor {
  Sensor { details: SensorDetails { ..pitot.details, name, top_rate, standing_rate } }
}

test "no standing rate is above its sensor's top rate, whichever of them changes" {
  (rate, top_rate) = (each(100, 500, 501), each(99, 100, 500))
  var before = State {}
  before.sensors.put("yaw", standing_at("Yaw", 100))
  var after = copy before, tx = saved_state.fake_tx("tea", Moment.epoch(), telemetry)
  after.sensors.put("yaw", standing_at("Yaw", rate, top_rate: top_rate))
  saved_state.run_rules(before, after, edit tx)
  expect (tx.broken_rule is none) == (rate <= top_rate)
}

test "at most 40 sensors have a standing rate, counting retired ones" {
  count = each(40, 41)
  is_accepted = is_allowed("tea", telemetry, current => {
    for i in 0..count {
      current.sensors.put("{i}", Sensor { ..standing_at("Knock {i}", 1), is_retired: i == 0 })
    }
  })

  expect is_accepted == (count == 40)
}

test "only telemetry plans or locks a run" {
  expect not may_edit_run("bo", fp1 => {
    fp1.requests["bos"].status = :withdrawn
    fp1.lock = teas_lock
  })

  expect may_edit_run("tea", fp1 => { fp1.details.capacity = 900 })
  expect not may_edit_run("ann", fp1 => { fp1.details.capacity = 900 })
  expect not is_allowed("ann", current => current.runs.put("fp2", empty_run(1)))
}

test "a new request is in its author's name, and is waiting" {
  expect may_edit_run("ann", fp1 => { fp1.requests["new"] = request_for("ann", [("pitot", 1)]) })
  expect not may_edit_run(each("bo", "tea"), fp1 => {
    fp1.requests["new"] = request_for("ann", [("pitot", 1)])
  })

  expect not may_edit_run("ann", fp1 => {
    fp1.requests["new"] = request_for("ann", [("pitot", 1)], :approved)
  })
}

test "only telemetry's own request for just the standing rates starts approved and High" {
  var before = sample_state()
  before.sensors.put("oil", standing_at("Oil", 100))
  before.sensors.put("yaw", standing_at("Yaw", 50))
  before.sensors.put("water", Sensor { ..standing_at("Water", 10), is_retired: true })
  lawful = standing_request("tea", [("oil", 100), ("yaw", 50)])
  (user_id, request) = each(
    ("tea", copy lawful),
    ("ann", Request { ..lawful, author_id: "ann" }),
    ("tea", Request { ..lawful, author_id: "ann" }),
    ("tea", Request { ..lawful, status: :waiting }),
    ("tea", Request { ..lawful, status: :deferred }),
    ("tea", Request { ..lawful, priority: :normal }),
    ("tea", Request { ..lawful, ask: Ask { ..lawful.ask, title: "Other" } }),
    ("tea", standing_request("tea", [("oil", 100)])),
    ("tea", standing_request("tea", [("oil", 101), ("yaw", 50)])),
    ("tea", standing_request("tea", [("oil", 100), ("yaw", 50), ("pitot", 1)])),
    ("tea", standing_request("tea", [("oil", 100), ("yaw", 50), ("water", 10)])),
  )

  var after = copy before
  _ = after.runs.update("fp1", fp1 => { fp1.requests["new"] = request })
  var tx =
    saved_state.fake_tx(user_id, Moment.epoch(), if user_id == "tea" { telemetry } else { 0 })
  saved_state.run_rules(before, after, edit tx)
  expect (tx.broken_rule is none) == (request == lawful)
}

fn standing_request(author_id: Str, needs: [(Str, Int)]) -> Request {
  request = request_for(author_id, needs, :approved)
  Request { ..request, ask: Ask { ..request.ask, title: "Standing channels" }, priority: :high }
}

test "nobody asks for what the car can't measure" {
  id = each("new", "bos")
  expect may_edit_run("bo", fp1 => { fp1.requests[id] = request_for("bo", [("pitot", 500)]) })
  for needs in [[("pitot", 501)], [("yaw", 1)]] {
    expect not may_edit_run("bo", fp1 => { fp1.requests[id] = request_for("bo", needs) })
  }

  expect not is_allowed("tea", telemetry, current => {
    current.sensors.put("pitot", Sensor { ..pitot, is_retired: true })
    _ = current.runs.update("fp1", fp1 => {
      fp1.requests["new"] = request_for("tea", [("pitot", 1)])
    })
  })
}

test "nothing is approved, or locked onto a list, that the car can't measure" {
  (top_rate, is_retired) = (each(99, 100, 299, 300), each(false, true))
  is_lock = each(false, true)
  var before = sample_state()
  before.sensors.put("pitot", Sensor {
    details: SensorDetails { ..pitot.details, top_rate },
    is_retired,
  })

  var after = copy before, tx = saved_state.fake_tx("tea", Moment.epoch(), telemetry)
  _ = after.runs.update("fp1", fp1 => {
    if is_lock { fp1.lock_list(teas_lock) } else { fp1.requests["bos"].status = :approved }
  })

  // A lock leaves Bo's 300 out, and keeps Ann's 100.
  saved_state.run_rules(before, after, edit tx)
  expect (tx.broken_rule is none)
    == (not is_retired and top_rate >= if is_lock { 100 } else { 300 })
}

test "only its author words or withdraws a request" {
  expect may_edit_run("bo", fp1 => { fp1.requests["bos"].ask.title = "Other" })
  expect not may_edit_run(each("ann", "tea"), fp1 => { fp1.requests["bos"].ask.title = "Other" })
  expect not may_edit_run(each("ann", "tea"), fp1 => { fp1.requests["bos"].status = :withdrawn })
  expect not may_edit_run("ann", fp1 => { fp1.requests["bos"].author_id = "ann" })
}

test "only telemetry decides a request" {
  status: Status = each(:approved, :deferred, :declined)
  expect may_edit_run("tea", fp1 => { fp1.requests["bos"].status = status })
  expect not may_edit_run("bo", fp1 => { fp1.requests["bos"].status = status })
}

test "what's approved is what was asked for" {
  expect not may_edit_run("tea", fp1 => {
    fp1.requests["bos"] = request_for("bo", [("pitot", 200)], :approved)
  })

  expect not may_edit_run("ann", fp1 => {
    fp1.requests["anns"] = request_for("ann", [("pitot", 200)], :approved)
  })
}

// Each row is a change that someone may make to a request of Bo's.
const lawful_changes: List<(Status, Status, Str)> = [
  (:waiting, :approved, "tea"),
  (:waiting, :deferred, "tea"),
  (:waiting, :declined, "tea"),
  (:waiting, :withdrawn, "bo"),
  (:approved, :deferred, "tea"),
  (:approved, :declined, "tea"),
  (:approved, :withdrawn, "bo"),
  (:deferred, :waiting, "bo"),
  (:deferred, :approved, "tea"),
  (:deferred, :declined, "tea"),
  (:deferred, :withdrawn, "bo"),
  (:declined, :waiting, "bo"),
  (:declined, :approved, "tea"),
  (:declined, :deferred, "tea"),
  (:declined, :withdrawn, "bo"),  // No mutation does this, but it would be harmless.
  (:withdrawn, :waiting, "bo"),
]

test "the rules allow just the lawful changes of status, and new words only in the queue" {
  (was, now, user_id) = (each(Status.all), each(Status.all), each("ann", "bo", "tea"))
  is_reworded = each(false, true)
  var before = sample_state()
  _ = before.runs.update("fp1", fp1 => { fp1.requests["bos"].status = was })
  var after = copy before
  _ = after.runs.update("fp1", fp1 => {
    fp1.requests["bos"] = request_for("bo", [("pitot", if is_reworded { 200 } else { 300 })], now)
  })

  var tx =
    saved_state.fake_tx(user_id, Moment.epoch(), if user_id == "tea" { telemetry } else { 0 })
  saved_state.run_rules(before, after, edit tx)
  is_lawful = if is_reworded {
    user_id == "bo" and now is :waiting and was is not :approved
  } else {
    now == was or lawful_changes.has((was, now, user_id))
  }

  expect (tx.broken_rule is none) == is_lawful
}

test "only telemetry sets a priority, and not on a request that's withdrawn" {
  (status, priority) = (each(Status.all), each(Priority.high, :low))
  user_id = each("ann", "bo", "tea")
  var before = sample_state()
  _ = before.runs.update("fp1", fp1 => { fp1.requests["bos"].status = status })
  var after = copy before
  _ = after.runs.update("fp1", fp1 => { fp1.requests["bos"].priority = priority })

  var tx =
    saved_state.fake_tx(user_id, Moment.epoch(), if user_id == "tea" { telemetry } else { 0 })
  saved_state.run_rules(before, after, edit tx)
  expect (tx.broken_rule is none) == (user_id == "tea" and status is not :withdrawn)
}

test "a priority isn't slipped in with a new request, a withdrawal or a decision" {
  priority = each(Priority.high, :low)
  for (user_id, id, request) in [
    ("tea", "new", request_for("tea", [("pitot", 1)])),
    ("bo", "bos", request_for("bo", [("pitot", 300)], :withdrawn)),
    ("tea", "bos", request_for("bo", [("pitot", 300)], :deferred)),
  ] {
    expect may_edit_run(user_id, fp1 => { fp1.requests[id] = request })
    expect not may_edit_run(user_id, fp1 => { fp1.requests[id] = Request { ..request, priority } })
  }
}

test "new words are Low if the old ones were, and otherwise Normal" {
  (was, now, role) = (each(Priority.all), each(Priority.all), each(0, telemetry))
  var before = sample_state()
  _ = before.runs.update("fp1", fp1 => { fp1.requests["bos"].priority = was })
  var after = copy before, tx = saved_state.fake_tx("bo", Moment.epoch(), role)
  _ = after.runs.update("fp1", fp1 => {
    fp1.requests["bos"] = Request { ..request_for("bo", [("pitot", 200)]), priority: now }
  })

  saved_state.run_rules(before, after, edit tx)
  expect (tx.broken_rule is none) == (now == if was is :low { Priority.low } else { :normal })
}

test "no request is erased" {
  expect not may_edit_run(each("bo", "tea"), fp1 => { fp1.requests.swap_remove("bos") })
  expect not is_allowed("tea", telemetry, current => current.runs.remove("fp1"))
}

test "a run takes no request past its 300th, and one that already has more can still change" {
  (count, is_adding) = (each(299, 300, 720), each(false, true))
  var before = sample_state()
  _ = before.runs.update("fp1", fp1 => {
    for i in 2..count {
      fp1.requests["{i}"] = request_for("bo", [("pitot", 1)], :withdrawn)
    }
  })

  var after = copy before, tx = saved_state.fake_tx("bo", Moment.epoch())
  _ = after.runs.update("fp1", fp1 => {
    fp1.requests[if is_adding { "new" } else { "2" }] = request_for("bo", [("pitot", 1)])
  })

  saved_state.run_rules(before, after, edit tx)
  expect (tx.broken_rule is none) == (count == 299 or not is_adding)
}

test "what's approved never exceeds the capacity" {
  expect not may_edit_run("tea", fp1 => { fp1.details.capacity = 99 })
  expect not may_edit_run("tea", fp1 => {
    fp1.details.capacity = 299
    fp1.requests["bos"].status = :approved
  })
}

test "a locked run never changes, and has nothing waiting" {
  expect may_edit_run("tea", fp1 => fp1.lock_list(teas_lock))
  expect not may_edit_run("tea", fp1 => { fp1.lock = teas_lock })

  var before = State {}
  before.runs.put("fp1", Run { ..empty_run(300), lock: teas_lock })
  var after = copy before, tx = saved_state.fake_tx("tea", Moment.epoch(), telemetry)
  after.runs.put("fp1", each(empty_run(300), Run { ..empty_run(400), lock: teas_lock }))
  saved_state.run_rules(before, after, edit tx)
  expect tx.broken_rule is not none
}
