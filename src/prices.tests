// The page works costs out in its own ways. These compare each of them with the model, on drawn
// desks, and then with what approving or withdrawing really does.
import random { Rng }
import test_tabs { BrowserTab, css }
import server/scenarios
import ./helpers/bench { Bench }
import ./helpers/model { Action, Call, Card, Model, Person, Probe, Setting, draw_rates }
import ./helpers/page { readouts }
import ./helpers/waiting { let_pages_catch_up }
import ./main { play }

with scenarios, test_tabs

// Ann has six requests, in any status. The first is waiting.
fn draw_desk(edit rng: Rng, most_approved: Int = 5) -> (Bench, Model) {
  var bench = Bench(), model = Model {}
  while model.cards.size < 6 {
    title = "Request {model.cards.size}"
    bench.step(edit model, Call { by_whom: :ann, action: :submit(title, draw_rates(edit rng)) })
  }

  for card in copy model.cards[1..] {
    may_approve = model.cards.count(it => it.status is :approved) < most_approved
    bench.step(edit model, match rng.below(if may_approve { 8 } else { 3 }) {
      0 => Call { by_whom: :ann, action: :withdraw(card) }
      1 => Call { by_whom: :tea, action: :defer(card) }
      2 => Call { by_whom: :tea, action: :decline(card) }
      else => Call { by_whom: :tea, action: :approve([card]) }
    })
  }

  capacity = max(1, model.load() + 100 * rng.below(6))
  bench.step(edit model, Call { by_whom: :tea, action: :set_capacity(model.capacity, capacity) })
  (bench, model)
}

fn open_desk(bench: Bench, person: Person) -> BrowserTab {
  bench.clients[Int(person)].open_tab("/runs/{bench.run_id}")
}

// The line for each of the card's sensors, from what the logger records without it and with it.
fn effects(model: Model, card: Card) -> List<Text> {
  (without, with_it) = (model.with_status([card], :withdrawn), model.with_status([card], :approved))
  Probe.all.filter(probe => card.rates[Int(probe)] > 0).map(probe => {
    (low, high) = (without.rate(probe), with_it.rate(probe))
    match (card.status is :approved, low == 0, low == high) {
      (true, true, _) => "would stop"
      (true, false, true) => "would stay at {low} Hz"
      (true, false, false) => "would drop to {low} Hz"
      (false, true, _) => "+{high}, new"
      (false, false, true) => "already at {low} Hz"
      (false, false, false) => "+{high - low}, up from {low} Hz"
    }
  })
}

fn price(model: Model, card: Card) -> List<Text> {
  (margin, free) = (model.margin(card), model.capacity - model.load())
  if card.status is :approved { return [margin.with_commas(), "freed if withdrawn"] }
  if margin == 0 { return ["Free", "already recorded"] }
  if margin > free {
    return ["+{margin.with_commas()}", "{(margin - free).with_commas()} too many"]
  }

  ["+{margin.with_commas()}", "of {card.rates.sum().with_commas()} asked for"]
}

fn room_left(model: Model, cost: Int) -> Text {
  left = model.capacity - model.load() - cost
  if left >= 0 { return "That fits, and leaves {left.with_commas()} free." }
  "That's {(-left).with_commas()} more than there's room for."
}

fn check_board(tab: BrowserTab, model: Model) {
  cards = model.cards.sorted_by(card => match card.status {
    :waiting => 0
    :approved => 1
    else => 2
  })

  expect tab.texts(css(".request h3")) == cards.map(card => card.title)
  expect tab.texts(css(".price > *")) == cards.flat_map(card => price(model, card))
  expect tab.texts(css(".request .effect")) == cards.flat_map(card => effects(model, card))
  expect readouts(tab)
    == [model.load(), model.capacity - model.load(), model.capacity].map(it => it.with_commas())
}

test "each card shows the model's figures, and a withdrawal frees what it said" (seed: u32) {
  set_time_limit(2m)
  play(() => {
    var rng = random.new(seed)
    var (bench, model) = draw_desk(edit rng)
    tab = open_desk(bench, :ann)
    check_board(tab, model)
    for card in model.cards.filter(it => it.status is :approved) {
      tab.click("Withdraw {card.title}")
      expect tab.has_text(css("dialog"), "That frees {model.margin(card).with_commas()} samples/s")
      tab.click(css("dialog button", text: "Withdraw"))
      model = model.with_status([card], :withdrawn)
      check_board(tab, model)
    }
  })
}

test "a batch adds what its bar said, and can be approved just when it fits" (seed: u32) {
  set_time_limit(2m)
  play(() => {
    var rng = random.new(seed)
    var (bench, model) = draw_desk(edit rng, most_approved: 2)
    tab = open_desk(bench, :tea)
    var batch: List<Card> = []
    for card in model.cards.filter(it => it.status is :waiting | :deferred | :declined) {
      tab.click("Try with others: {card.title}")
      expect tab.is_disabled("Approve {card.title}")
        == (model.load() + model.margin(card) > model.capacity)
      batch.push(card)
      cost = model.with_status(batch, :approved).load() - model.load()
      saving = batch.sum(it => model.margin(it)) - cost
      sharing = if saving > 0 {
        " They save {saving.with_commas()} by sharing sensors."
      } else {
        ""
      }

      expect tab.has_text(css(".batch-bar strong"), "would add {cost.with_commas()} samples/s")
      expect tab.texts(css(".batch-bar small")) == [room_left(model, cost) + sharing]

      fits = model.load() + cost <= model.capacity
      expect tab.is_disabled("Approve together") == not fits
      if not fits {
        tab.click("Try with others: {card.title}")
        _ = batch.pop()
      }
    }

    if not batch.is_empty() { tab.click("Approve together") }
    check_board(tab, model.with_status(batch, :approved))
  })
}

test "a swap leaves the load that its bar said, and can be applied just when that fits" (
  seed: u32,
) {
  set_time_limit(2m)
  play(() => {
    var rng = random.new(seed)
    var (bench, model) = draw_desk(edit rng)
    tab = open_desk(bench, :tea)
    var ticked: List<Card> = [], swapped = copy model
    for card in model.cards.reversed().filter(it => it.status is not :withdrawn) {
      if rng.below(4) == 0 { continue }
      is_coming_off = card.status is :approved
      tick = "{if is_coming_off { "Try taking off" } else { "Try with others" }}: {card.title}"
      tab.click(tick)
      tried = swapped.with_status([card], if is_coming_off { :deferred } else { :approved })
      expect tab.texts(css(".batch-bar .load b")) == ["{tried.load().with_commas()} samples/s"]
      expect tab.texts(css(".batch-bar small > span"))
        == [room_left(model, tried.load() - model.load())]

      fits = tried.load() <= model.capacity
      expect tab.is_disabled(css(".batch-bar .primary")) == not fits
      if fits {
        ticked.push(card)
        swapped = tried
      } else {
        tab.click(tick)
      }
    }

    if not ticked.is_empty() { tab.click(css(".batch-bar .primary")) }
    check_board(tab, swapped)
  })
}

test "whatever happens to the sensors, the bar says that just what can be applied fits" (
  seed: u32,
) {
  set_time_limit(2m)
  play(() => {
    var rng = random.new(seed)
    var (bench, model) = draw_desk(edit rng, most_approved: 2)
    tab = open_desk(bench, :tea)
    var ticked: List<Card> = []
    for card in copy model.cards.filter(it => it.status is not :withdrawn) {
      label = if card.status is :approved { "Try taking off" } else { "Try with others" }
      tab.click("{label}: {card.title}")
      ticked.push(card)
      check_promise(tab, model, ticked)

      probe = Probe.all[rng.below(3)]
      change: Action = if rng.below(2) == 0 {
        :set_retired(probe, not model.is_retired[Int(probe)])
      } else {
        :edit_sensor(probe, model.settings[Int(probe)], Setting { top: [199, 500][rng.below(2)] })
      }

      bench.step(edit model, Call { by_whom: :admin, action: change })
      let_pages_catch_up()
      check_promise(tab, model, ticked)
      if rng.below(2) == 0 {
        tab.click("{label}: {card.title}")
        _ = ticked.pop()
      }
    }
  })
}

fn check_promise(tab: BrowserTab, model: Model, ticked: List<Card>) {
  var applied = copy model
  is_accepted = applied.apply(Call { by_whom: :tea, action: :swap(ticked) })
  expect tab.has_text(css(".batch-bar"), "fits") == is_accepted
  expect tab.is_enabled(css(".batch-bar .primary")) == is_accepted

  load = model
    .with_status(ticked.filter(it => it.status is :approved), :deferred)
    .with_status(ticked.filter(it => it.status is not :approved), :approved)
    .load()
  expect tab.texts(css(".batch-bar .load b")) == ["{load.with_commas()} samples/s"]
  expect tab.texts(css(".batch-bar small > span"))
    == if is_accepted or load > model.capacity {
      [room_left(model, load - model.load())]
    } else {
      []
    }
}

test "the form quotes what the request costs once it's sent" (seed: u32) {
  set_time_limit(2m)
  play(() => {
    var rng = random.new(seed)
    var (bench, model) = draw_desk(edit rng)
    tab = open_desk(bench, :ann)
    tab.click("Revise Request 0")
    for probe in Probe.all.filter(it => model.cards[0].rates[Int(it)] > 0) {
      // It's one either side of what's recorded, or else any rate that the sensor can give.
      rate = if rng.below(2) == 0 { model.rate(probe) + rng.below(3) - 1 } else { rng.below(500) }
      model.cards[0].rates[Int(probe)] = rate.clamp(1, probe.usual_top_rate)
      tab.type("Rate of {probe.sensor_name}", "{model.cards[0].rates[Int(probe)]}")

      (asked, cost) = (model.cards[0].rates.sum(), model.margin(model.cards[0]))
      expect tab.texts(css(".quote dd")) == [asked, asked - cost, cost].map(it => it.with_commas())
      expect tab.texts(css(".quote [role=status] span")) == [room_left(model, cost)]
      expect tab.texts(css(".effect")) == effects(model, model.cards[0])
    }

    tab.click("Send to the desk")
    check_board(tab, model)
  })
}
