// A plain model of one run, written from SPEC.md and NOTES.md. It calls none of the app's code.
// With three sensors and round rates, requests often overlap, tie, or fill the logger exactly.
import random { Rng }
import ../../share/ask { Priority, Status }
import ./drawing { pick }

pub table Person | is_staff: Bool {
  ann            | false
  bo             | false
  tea            | true
  admin          | true
}

pub table Probe | sensor_name: Str | usual_top_rate: Int {
  pitot         | "Pitot airspeed" | 500
  yaw           | "Yaw rate"       | 500
  fuel          | "Fuel flow"      | 200
}

// What a sensor's form says. `standing` is 0 if it has none.
pub data Setting { top: Int, standing: Int = 0 }

// `rates` has one for each Probe, which is 0 if it isn't needed. No two have the same title, so
// here a number follows "Standing channels".
pub data Card {
  title: Text,
  author: Person,
  rates: List<Int>,
  status: Status = :waiting,
  priority: Priority = :normal,
}

pub fn shown_title(title: Str) -> Text {
  if title.starts_with("Standing channels") { "Standing channels" } else { title }
}

// Each Card here is as the caller saw it, which may be out of date.
pub type Action =
  | submit(title: Text, rates: List<Int>)
  | revise(Card, rates: List<Int>)
  | withdraw(Card)
  | approve(List<Card>)
  | swap(List<Card>)
  | defer(Card)
  | decline(Card)
  | set_priority(Card, Priority)
  | lock(capacity: Int, List<Card>)
  | set_capacity(was: Int, now: Int)
  | set_retired(Probe, Bool)
  | edit_sensor(Probe, was: Setting, now: Setting)
  | add_standing

pub data Call { by_whom: Person, action: Action }

pub data Model {
  capacity: Int = 1_000,
  cards: List<Card> = [],
  is_retired: List<Bool> = [false, false, false],
  settings: List<Setting> = Probe.all.map(probe => Setting { top: probe.usual_top_rate }),
  is_locked: Bool = false,
}

// ## The logger

pub fn Model.rate(self, probe: Probe) -> Int {
  @cards.filter(card => card.status is :approved).map(card => card.rates[Int(probe)]).max() else 0
}

pub fn Model.load(self) -> Int { Probe.all.sum(probe => @rate(probe)) }

pub fn Model.with_status(self, chosen: [Card], status: Status) -> Model {
  var changed = copy self
  for edit card in changed.cards {
    if chosen.any(it => it.title == card.title) { card.status = status }
  }

  changed
}

// What approving it would add, or withdrawing it would free, found by trying that.
pub fn Model.margin(self, card: Card) -> Int {
  @with_status([card], :approved).load() - @with_status([card], :withdrawn).load()
}

// Like a Card's, these have one rate for each Probe.
fn Model.standing_rates(self) -> List<Int> {
  List.filled_by(3, i => if @is_retired[i] { 0 } else { @settings[i].standing })
}

pub fn Model.missing_rates(self) -> List<Int> {
  Probe.all.map(probe => {
    rate = @standing_rates()[Int(probe)]
    if @is_locked or @rate(probe) >= rate { 0 } else { rate }
  })
}

// ## The calls

// Returns whether the call is accepted.
pub fn Model.apply(edit self, call: Call) -> Bool {
  next = @after(call.by_whom, call.action) else return false
  if next.load() > next.capacity { return false }
  self = next
  true
}

fn Model.after(self, person: Person, action: Action) -> Model? {
  if @is_locked and action is not :set_retired(_, _) | :edit_sensor(_, _, _) { return none }
  is_a_request = action is :submit(_, _) | :revise(_, _) | :withdraw(_)
  if not is_a_request and not person.is_staff { return none }

  var next = copy self
  match action {
    :submit(title, rates) => {
      if not @can_measure(rates) or @cards.count(it => it.author == person) >= 30 { return none }
      next.cards.push(Card { title, author: person, rates })
    }
    :revise(seen, rates) => {
      at = try @cards.find_where(it => it.title == seen.title and it.rates == seen.rates)
      card = @cards[at]
      if card.author != person or card.status is :approved or not @can_measure(rates) {
        return none
      }

      next.cards[at] = Card { ..card, rates, status: :waiting }
      if next.cards[at].priority is :high { next.cards[at].priority = :normal }
    }
    :withdraw(seen) => {
      if seen.author != person or seen.status is :declined { return none }
      next = try @moved([seen], :withdrawn)
    }
    :approve(seen) => {
      if seen.any(card => not @can_measure(card.rates)) { return none }
      next = try @moved(seen, :approved)
    }
    :swap(seen) => {
      if seen.is_empty() { return none }
      coming_off = seen.filter(card => card.status is :approved)
      going_on = seen.filter(card => card.status is not :approved)
      if seen.any(card => not @cards.has(card)) { return none }
      if going_on.any(card => not @can_measure(card.rates)) { return none }
      if not coming_off.is_empty() { next = try next.moved(coming_off, :deferred) }
      if not going_on.is_empty() { next = try next.moved(going_on, :approved) }
    }
    :defer(seen) => next = try @moved([seen], :deferred)
    :decline(seen) => next = try @moved([seen], :declined)
    :set_priority(seen, priority) => {
      if seen.status is :withdrawn { return none }
      next.cards[try @cards.find(seen)].priority = priority
    }
    :lock(capacity, seen) => {
      if capacity != @capacity or seen != @cards { return none }
      if not @holding_up_the_lock().is_empty() { return none }
      next = @with_status(@cards.filter(it => it.status is :waiting), :deferred)
      next.is_locked = true
    }
    :set_capacity(was, now) => {
      if was != @capacity { return none }
      next.capacity = now
    }
    :set_retired(probe, is_retired) => next.is_retired[Int(probe)] = is_retired
    :edit_sensor(probe, was, now) => {
      if was != @settings[Int(probe)] or now.standing > now.top { return none }
      next.settings[Int(probe)] = now
    }
    :add_standing => {
      if @missing_rates().sum() == 0 { return none }
      next = try @after(person, :submit("Standing channels {@cards.size}", @standing_rates()))
      next.cards[@cards.size].status = :approved
      next.cards[@cards.size].priority = :high
    }
  }

  next
}

fn Model.moved(self, seen: [Card], status: Status) -> Model? {
  if seen.is_empty() { return none }
  for card in seen {
    if not @cards.has(card) or seen.count(it => it.title == card.title) > 1 { return none }
    if card.status is :withdrawn or card.status == status { return none }
  }

  @with_status(seen, status)
}

fn Model.can_measure(self, rates: [Int]) -> Bool {
  Probe.all.all(probe => {
    rate = rates[Int(probe)]
    rate == 0 or (rate <= @settings[Int(probe)].top and not @is_retired[Int(probe)])
  })
}

pub fn Model.holding_up_the_lock(self) -> List<Card> {
  @cards.filter(card => card.status is :approved and not @can_measure(card.rates))
}

// ## Drawing calls

// A few are a sample over a round number, and a few are too fast for their sensor.
pub fn draw_rates(edit rng: Rng) -> List<Int> {
  var rates: List<Int> = [
    pick(edit rng, [0, 0, 0, 100, 200, 201, 400, 500]),
    pick(edit rng, [0, 0, 0, 100, 200, 300, 500]),
    pick(edit rng, [0, 0, 0, 0, 1, 100, 200, 200, 201]),
  ]
  if rates.sum() == 0 { rates[rng.below(3)] = 100 }
  rates
}

// A call that someone who is looking at this model might make. Most are by the right person.
fn Model.draw_call(self, edit rng: Rng, title: Str, may_lock: Bool) -> Call {
  (anyone, decider) = (pick(edit rng, Person.all), pick(edit rng, [Person.tea, :admin]))
  if may_lock and @holding_up_the_lock().first() is some(first) and rng.below(2) == 0 {
    return Call { by_whom: decider, action: :defer(first) }
  }

  if @missing_rates().sum() > 0 and rng.below(8) == 0 {
    return Call { by_whom: decider, action: :add_standing }
  }

  kind = rng.below(if may_lock { 48 } else { 34 })
  if kind < 3 or @cards.size < 2 {
    return Call { by_whom: anyone, action: :submit(title, draw_rates(edit rng)) }
  }

  card = pick(edit rng, @cards)
  call = match kind {
    3..=5 => Call { by_whom: card.author, action: :revise(card, draw_rates(edit rng)) }
    6 | 7 => Call { by_whom: card.author, action: :withdraw(card) }
    8..=11 => Call { by_whom: decider, action: :approve([card]) }
    12..=14 => Call { by_whom: decider, action: :approve([card, pick(edit rng, @cards)]) }
    15 | 16 => {
      // Once the standing channels are on, most requests are free.
      costliest = @cards.filter(it => it.status is :waiting | :deferred).max_by(it => @margin(it))
      Call { by_whom: decider, action: :approve([costliest else card]) }
    }
    17 => Call { by_whom: decider, action: :defer(card) }
    18 => Call { by_whom: decider, action: :decline(card) }
    19 | 20 => {
      tight = [max(1, @load() - 1), max(1, @load()), @load() + 100, @load() + 200]
      capacity = pick(edit rng, tight[..] + [400, 600, 800, 1_000, 1_200])
      Call { by_whom: decider, action: :set_capacity(@capacity, capacity) }
    }
    21 => Call {
      by_whom: decider,
      action: :set_retired(pick(edit rng, Probe.all), rng.below(3) == 0),
    }
    22 => {
      probe = pick(edit rng, Probe.all)
      (was, top) = (@settings[Int(probe)], pick(edit rng, [199, 200, 400, 500, 500]))
      Call { by_whom: decider, action: :edit_sensor(probe, was, Setting { ..was, top }) }
    }
    23 | 24 => Call { by_whom: decider, action: :set_priority(card, pick(edit rng, Priority.all)) }
    25..=29 => {
      // More go on than come off, so that the logger stays nearly full.
      ticked = @cards.filter(it => match it.status {
        :waiting | :deferred => rng.below(2) == 0
        :approved => rng.below(4) == 0
        else => rng.below(12) == 0
      })

      Call { by_whom: decider, action: :swap(ticked) }
    }
    30..=32 => {
      probe = pick(edit rng, Probe.all)
      (was, standing) = (@settings[Int(probe)], pick(edit rng, [0, 100, 200, 201, 400]))
      Call { by_whom: decider, action: :edit_sensor(probe, was, Setting { ..was, standing }) }
    }
    33 => Call { by_whom: decider, action: :add_standing }
    else => Call { by_whom: decider, action: :lock(@capacity, @cards) }
  }

  if rng.below(8) == 0 { Call { ..call, by_whom: anyone } } else { call }
}

// 150 calls, of which one in five is made from a screen that's a few calls out of date.
pub fn draw_calls(edit rng: Rng) -> List<Call> {
  var model = Model {}, history: List<Model> = [], drawn: List<Call> = []
  for at in 0..150 {
    history.push(model)
    age = if rng.below(5) == 0 { min(at, rng.below(6)) } else { 0 }
    call = history[at - age].draw_call(edit rng, "Request {at}", may_lock: at >= 130)
    _ = model.apply(call)
    drawn.push(call)
  }

  drawn
}

// If the drawn calls were nearly all refused, a comparison with the server would show nothing.
test "drawn calls are often accepted, often lack room, fill the logger and get to the lock" {
  var accepted = 0, without_room = 0, exactly_full = 0, locked = 0
  var swaps = 0, swaps_without_room = 0, presses = 0, presses_without_room = 0
  for seed in 0..10 {
    var model = Model {}, rng = random.new(seed)
    for call in draw_calls(edit rng) {
      is_lawful = model.after(call.by_whom, call.action) is not none
      is_accepted = model.apply(call)
      if is_accepted { accepted += 1 }
      if call.action is :swap(ticked) and ticked.any(it => it.status is :approved) and is_lawful {
        if is_accepted { swaps += 1 } else { swaps_without_room += 1 }
      }

      if call.action is :add_standing and is_lawful {
        if is_accepted { presses += 1 } else { presses_without_room += 1 }
      }

      if call.action is not :approve(_) { continue }
      if is_lawful and not is_accepted { without_room += 1 }
      if is_accepted and model.load() == model.capacity { exactly_full += 1 }
    }

    if model.is_locked { locked += 1 }
  }

  expect accepted >= 300 and without_room >= 20 and exactly_full >= 3 and locked >= 8
  expect swaps >= 10 and swaps_without_room >= 3
  expect presses >= 10 and presses_without_room >= 3
}
