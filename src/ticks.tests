// What "Approve together" approves, when the ticked requests don't stand still.
import random { Rng }
import test_tabs { BrowserTab, css }
import server/scenarios
import ./helpers/bench { Bench }
import ./helpers/model { Call, Card, Model, Person, draw_rates }
import ./helpers/page { bar, decline, readouts }
import ./helpers/team { Team }
import ./helpers/waiting { let_pages_catch_up }
import ./main { play }

with scenarios, test_tabs

test "a request that was ticked and then declined isn't approved with the rest" {
  play(() => {
    team = Team()
    tab = team.tea.open_tab("/runs/{team.busy_run()}")
    tab.click("Try with others: Drag")
    tab.click("Try with others: Stall")
    decline(tab, "Drag", "We have that from Imola.")
    tab.click("Approve together")
    expect tab.texts(css("#approved h3")) == ["Aero map", "Bouncing", "Stall"]
    expect tab.texts(css(".verdict")) == ["Declined We have that from Imola."]
  })
}

test "ticks outlast a look at the logger's list, unless their request changes meanwhile" {
  play(() => {
    team = Team()
    (fp1, _) = (team.run_with_stall(), team.plan("FP2"))
    (bouncing, stall) = ("Try taking off: Bouncing", "Try with others: Stall")
    tab = team.tea.open_tab("/runs/{fp1}")
    tab.click(bouncing)
    tab.click(stall)
    expect bar(tab).has("The load would be 600 samples/s.")

    tab.click("Logger list")
    expect tab.texts(css("td strong")) == ["400", "200", "100"] and readouts(tab)[0] == "700"
    expect bar(tab) == [] and not tab.is_visible("Suggest a list")
    tab.click("Requests")
    expect tab.is_checked(bouncing) and tab.is_checked(stall)
    expect bar(tab).has("The load would be 600 samples/s.")

    tab.click("Logger list")
    team.rank(fp1, "Stall", :high)
    let_pages_catch_up()
    team.rank(fp1, "Stall", :normal)
    let_pages_catch_up()
    tab.click("Requests")
    expect tab.is_checked(bouncing) and not tab.is_checked(stall)
    expect bar(tab).has("The load would be 300 samples/s.")

    // What's left of the swap isn't applied unread.
    tab.click("Apply the swap")
    expect team.desk(fp1).run.load == 700 and tab.has_text(css("body"), "has changed since")

    tab.click(css("nav a", text: "Runs"))
    tab.click(css(".run-card", showing: "FP2"))
    expect tab.is_visible("Suggest a list") and bar(tab) == []
  })
}

test "going straight from one run to another carries no tick over" {
  play(() => {
    team = Team()
    (fp1, fp2) = (team.run_with_stall(), team.plan("FP2"))
    tab = team.ann.open_tab("/runs/{fp1}")
    tab.click("Try taking off: Aero map")
    tab.click("Ask again for Aero map")
    tab.click("Monza · FP2 · Mar 5, 2027")
    expect tab.address() == "/runs/{fp2}"
    expect not tab.is_checked("Try with others: Aero map") and bar(tab) == []
  })
}

fn can_be_approved(card: Card) -> Bool { card.status is :waiting | :deferred | :declined }

// Tea decides on the page that has the ticks, or else someone acts elsewhere, while either of her
// tabs is open.
fn change_card(edit rng: Rng, edit bench: Bench, edit model: Model, tab: BrowserTab, card: Card) {
  kind = rng.below(7)
  call = match kind {
    0 => Call { by_whom: :tea, action: :approve([card]) }
    1 => Call { by_whom: :tea, action: :defer(card) }
    2 => Call { by_whom: :admin, action: :approve([card]) }
    3 => Call { by_whom: :admin, action: :defer(card) }
    4 => Call { by_whom: :admin, action: :decline(card) }
    5 => Call { by_whom: :ann, action: :withdraw(card) }
    else => Call { by_whom: :ann, action: :revise(card, draw_rates(edit rng)) }
  }

  if call.by_whom is not :tea {
    if rng.below(2) == 0 { tab.click("Logger list") }
    bench.step(edit model, call)
  } else if model.apply(call) {
    if kind == 1 { tab.click("Defer {card.title}") }
    press_until_saved(tab, if kind == 0 { "Approve {card.title}" } else { "Defer it" })
  }

  let_pages_catch_up()
}

// A first press may be stopped, to point out someone else's change.
fn press_until_saved(tab: BrowserTab, button: Str) {
  tab.click(button)
  if tab.is_visible(button) { tab.click(button) }
}

test "a batch approves just the requests that were ticked, and haven't changed since" (seed: u32) {
  set_time_limit(2m)
  play(() => {
    var rng = random.new(seed), bench = Bench(), model = Model {}
    bench.step(edit model, Call { by_whom: :tea, action: :set_capacity(1_000, 1_200) })
    for title in ["Drag", "Stall", "Kerbs"] {
      bench.step(edit model, Call { by_whom: :ann, action: :submit(title, [100, 0, 0]) })
    }

    tab = bench.clients[Int(Person.tea)].open_tab("/runs/{bench.run_id}")
    var ticked: List<Card> = []
    for _ in 0..15 {
      card = copy model.cards[rng.below(3)]
      if can_be_approved(card) and not ticked.has(card) {
        tab.click("Try with others: {card.title}")
        ticked.push(card)
      } else {
        change_card(edit rng, edit bench, edit model, tab, card)
        ticked.retain(it => model.cards.has(it))
      }

      if rng.below(3) == 0 { tab.click("Logger list") }
      tab.click("Requests")
      expect model.cards.filter(it => {
        can_be_approved(it) and tab.is_checked("Try with others: {it.title}")
      }) == model.cards.filter(it => ticked.has(it))
    }

    if not ticked.is_empty() { press_until_saved(tab, "Approve together") }
    _ = bench.check_desk(model.with_status(ticked, :approved), :tea)
  })
}
