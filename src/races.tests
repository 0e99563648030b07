// Several people act at once on a run that's nearly full. Whatever the server answers, the model
// has to give the same answers in some order of the calls, and end with the same desk.
import tasks
import server/scenarios
import ../share/ask { Status }
import ./helpers/bench { Bench }
import ./helpers/model { Action, Call, Card, Model, Person, Probe, Setting }
import ./main { play }

with scenarios

// Aero and Ride are approved, and take 700 of 1,000 samples/s. Stall would add 300, Kerbs 200 and
// Wake nothing. Stall and Kerbs fit together only once Ride has gone.
const aero = Card { title: "Aero", author: :ann, rates: [200, 100, 0], status: :approved }
const ride = Card { title: "Ride", author: :bo, rates: [100, 500, 0], status: :approved }
const stall = Card { title: "Stall", author: :ann, rates: [500, 0, 0] }
const kerbs = Card { title: "Kerbs", author: :bo, rates: [0, 0, 200] }
const wake = Card { title: "Wake", author: :ann, rates: [0, 500, 0] }
const cards: List<Card> = [aero, ride, stall, kerbs, wake]

fn call(by_whom: Person, action: Action) -> Call { Call { by_whom, action } }

// Returns which of the calls were accepted, and the model as they left it.
fn race(calls: [Call], first: Call? = none) -> (List<Bool>, Model) {
  var bench = Bench(), model = Model {}
  for card in cards {
    bench.step(edit model, call(card.author, :submit(card.title, card.rates)))
  }

  bench.step(edit model, call(:tea, :approve(model.cards[..2])))
  expect model.cards == cards
  if first is some(earlier) { bench.step(edit model, earlier) }

  accepted = simulate(only: [], () => tasks.map_index(calls.size, i => bench.send(calls[i])))
  standings = bench.desk(:tea).requests.map(it => (it.entry.status, it.entry.priority, it.margin))
  ending = endings(model, calls, accepted).first_where(
    it => it.cards.map(card => (card.status, card.priority, it.margin(card))) == standings
  ) else panic("no order of the calls explains {accepted}")
  _ = bench.check_desk(ending, :tea)
  (accepted, copy ending)
}

// Where the model ends, in each order of the calls that gives these answers.
fn endings(model: Model, calls: [Call], accepted: [Bool]) -> List<Model> {
  if calls.is_empty() { return [model] }
  var found: List<Model> = []
  for first in 0..calls.size {
    var next = copy model
    if next.apply(calls[first]) != accepted[first] { continue }
    found += endings(
      next,
      calls[..first] + calls[first + 1..],
      accepted[..first] + accepted[first + 1..],
    )
  }

  found
}

fn status_of(model: Model, card: Card) -> Status {
  model.cards.first_where(it => it.title == card.title)?.status else panic("no request is erased")
}

test "if an approval races that request's withdrawal, only one of them is saved" {
  play(() => {
    (accepted, end) = race([call(:tea, :approve([stall])), call(:ann, :withdraw(stall))])
    expect (accepted, end.load()) is ([true, false], 1_000) | ([false, true], 700)
  })
}

test "a batch that races a withdrawal only gets its room once that's free" {
  play(() => {
    (accepted, end) = race([call(:tea, :approve([stall, kerbs])), call(:bo, :withdraw(ride))])
    expect (accepted, end.load()) is ([true, true], 800) | ([false, true], 300)
  })
}

test "a free request keeps its rate if the one that it shared with is withdrawn at that moment" {
  play(() => {
    (accepted, end) = race([call(:tea, :approve([wake])), call(:bo, :withdraw(ride))])
    expect accepted == [true, true] and end.rate(:yaw) == 500
  })
}

test "a free request isn't let in if its room has just been given to others" {
  play(() => {
    (accepted, end) = race([
      call(:tea, :approve([wake])),
      call(:bo, :withdraw(ride)),
      call(:admin, :approve([stall, kerbs])),
    ])
    expect (accepted, end.load()) is ([true, true, false], 700) | ([false, true, true], 800)
  })
}

test "if an approval races a revision, what's approved is what was seen" {
  play(() => {
    (accepted, end) =
      race([call(:tea, :approve([kerbs])), call(:bo, :revise(kerbs, [500, 0, 200]))])
    expect (accepted, end.load()) is ([true, false], 900) | ([false, true], 700)
  })
}

test "if a lock races a change to a request, only one of them is saved" {
  rival = each(
    call(:admin, :approve([stall])),
    call(:bo, :withdraw(ride)),
    call(:bo, :revise(kerbs, [0, 0, 100])),
    call(:bo, :submit("Late", [0, 0, 1])),
    call(:admin, :set_priority(stall, :high)),
    call(:admin, :lock(1_000, cards)),
  )
  play(() => {
    (accepted, end) = race([call(:tea, :lock(1_000, cards)), rival])
    expect accepted is [true, false] | [false, true]
    if accepted[0] {
      expect end.load() == 700 and status_of(end, stall) is :deferred
    }
  })
}

test "four people who all act at once leave a desk that the model explains" {
  play(() => {
    _ = race([
      call(:tea, :approve([stall])),
      call(:admin, each(:approve([kerbs]), :set_capacity(1_000, 700), :lock(1_000, cards))),
      call(:ann, :revise(stall, [400, 0, 0])),
      call(:bo, :withdraw(ride)),
    ])
  })
}

test "if a lock races a change to a sensor, it only goes through if it came first" {
  change: Action =
    each(:set_retired(:yaw, true), :edit_sensor(:yaw, Setting { top: 500 }, Setting { top: 499 }))
  play(() => {
    (accepted, _) = race([call(:tea, :lock(1_000, cards)), call(:admin, change)])
    expect accepted[1]
  })
}

test "if a request is revised just as it's made High, its new words aren't High" {
  play(() => {
    (accepted, end) =
      race([call(:tea, :set_priority(kerbs, :high)), call(:bo, :revise(kerbs, [500, 0, 200]))])
    expect accepted[1] and end.cards.all(card => card.priority is :normal)
  })
}

// Alone, this swap leaves a load of 800.
const swap = Call { by_whom: :tea, action: :swap([ride, stall, kerbs]) }

test "if a swap races a change that it clashes with, only one of them is saved" {
  rival = each(
    call(:bo, :withdraw(ride)),
    call(:bo, :revise(kerbs, [0, 0, 100])),
    call(:admin, :set_priority(ride, :high)),
    call(:admin, :approve([wake])),
    call(:admin, :swap([ride, wake])),
    call(:admin, :set_capacity(1_000, 799)),
    call(:admin, :lock(1_000, cards)),
  )
  play(() => {
    (accepted, _) = race([swap, rival])
    expect accepted is [true, false] | [false, true]
  })
}

test "nobody gets the room that a swap frees before the swap has used it" {
  play(() => {
    (accepted, end) =
      race([swap, call(:admin, :swap([aero, wake])), call(:admin, :set_retired(:fuel, true))])
    expect (accepted, end.load()) is ([true, false, true], 800) | ([false, true, true], 600)
  })
}

// Changes fuel flow's standing rate. Nothing that's approved records it.
fn standing_fuel(was: Int, now: Int) -> Call {
  usual = Setting { top: Probe.fuel.usual_top_rate }
  call(
    :admin,
    :edit_sensor(:fuel, Setting { ..usual, standing: was }, Setting { ..usual, standing: now }),
  )
}

test "if adding the standing channels races a change that it clashes with, only one is saved" {
  rival = each(
    call(:admin, :add_standing),
    call(:admin, :approve([stall])),
    call(:admin, :set_capacity(1_000, 799)),
    call(:admin, :lock(1_000, cards)),
  )
  play(() => {
    (accepted, _) = race([call(:tea, :add_standing), rival], first: standing_fuel(0, 100))
    expect accepted is [true, false] | [false, true]
  })
}

test "a press that races a change to a sensor asks for the standing rates as they then stand" {
  rival =
    each(standing_fuel(100, 150), standing_fuel(100, 0), call(:admin, :set_retired(:fuel, true)))
  play(() => {
    (accepted, _) = race([call(:tea, :add_standing), rival], first: standing_fuel(0, 100))
    expect accepted[1]
  })
}
