// A dialog that asks before a decision says what's true of the desk, for as long as it's open.
import calls { Edit }
import random
import test_tabs { BrowserTab, css }
import server/scenarios { wait }
import ./helpers/accounts { signed_in }
import ./helpers/bench { Bench }
import ./helpers/model { Card, Model, Person, Probe, draw_calls }
import ./helpers/team { Team, monza }
import ./helpers/waiting { let_pages_catch_up, let_the_day_pass }
import ./main { play }
import ./requests
import ./runs

with scenarios, test_tabs

fn lines(tab: BrowserTab) -> List<Text> { tab.texts(css("dialog p")) }

test "the lock's dialog follows a standing rate on a line of its own, which doesn't stop the lock" {
  play(() => {
    team = Team()
    fp1 = team.run_with_stall()
    tab = team.tea.open_tab("/runs/{fp1}")
    tab.resize(each(1_280, 390), 800)
    tab.click("Lock the list")
    usual = lines(tab)
    expect usual.size == 1 and not tab.has_text(css("dialog"), "missing")

    for rate in [50, none, 50] {
      team.set_standing_rate("Fuel flow", rate)
      let_pages_catch_up()
      expect lines(tab)
        == if rate is none {
          usual
        } else {
          usual + ["1 standing channel is missing: Fuel flow at 50 Hz."]
        }
    }

    boxes = tab.bounding_boxes(css("dialog p"))
    expect boxes[1].y >= boxes[0].y + boxes[0].height
    expect not tab.overflows_horizontally(css("dialog"))
    tab.click("Lock it")
    expect team.desk(fp1).run.phase is :locked and team.desk(fp1).run.load == 700
  })
}

test "the lock's dialog counts a new request, which still stops the lock once" {
  play(() => {
    team = Team()
    fp1 = team.run_with_stall()
    tab = team.tea.open_tab("/runs/{fp1}")
    tab.click("Lock the list")
    expect tab.has_text(css("dialog"), " 1 waiting request will be deferred.")
    _ = team.submit(team.bo, fp1, "Drag", [("Pitot airspeed", 150)])
    let_pages_catch_up()
    expect tab.has_text(css("dialog"), " 2 waiting requests will be deferred.")

    tab.click("Lock it")
    expect team.desk(fp1).run.phase is :open and tab.has_text(css("body"), "has changed since")
    tab.click("Lock the list")
    tab.click("Lock it")
    expect team.desk(fp1).run.phase is :locked
  })
}

test "the withdrawal's dialog follows the saving, which doesn't stop the withdrawal" {
  play(() => {
    team = Team()
    fp1 = team.run_with_stall()
    same = team.submit(team.ann, fp1, "Same", [("Front ride height", 400), ("Yaw rate", 100)])
    tab = team.bo.open_tab("/runs/{fp1}")
    tab.click("Withdraw Bouncing")
    expect tab.has_text(css("dialog"), "That frees 400 samples/s")
    team.approve(fp1, [same])
    let_pages_catch_up()
    expect tab.has_text(css("dialog"), "That frees 0 samples/s")
    team.defer(fp1, same)
    let_pages_catch_up()
    expect tab.has_text(css("dialog"), "That frees 400 samples/s")

    tab.click(css("dialog button", text: "Withdraw"))
    expect team.titles(fp1, :withdrawn) == ["Bouncing"] and team.desk(fp1).run.load == 300
  })
}

test "a withdrawal doesn't promise a revision once the run's day has passed" {
  play(() => {
    team = Team()
    fp1 = team.busy_run()
    let_the_day_pass()
    tab = team.bo.open_tab("/runs/{fp1}")
    tab.click("Withdraw Drag")
    expect not tab.has_text(css("dialog"), "You can revise it later")
  })
}

test "a withdrawal is said to be final just when it is" {
  (title, has_passed) = (each("Drag", "Bouncing"), each(false, true))
  play(() => {
    team = Team()
    fp1 = team.busy_run()
    if has_passed { let_the_day_pass() }
    tab = team.bo.open_tab("/runs/{fp1}")
    tab.click("Withdraw {title}")
    is_called_final = tab.has_text(css("dialog"), "you can't ask for it again on this run")
    expect tab.has_text(css("dialog"), "ask again") == not is_called_final
    tab.click(css("dialog button", text: "Withdraw"))
    expect tab.is_visible("Revise {title}") == not is_called_final
  })
}

test "declining takes a reason, and one that's canceled doesn't become a deferral's note" {
  play(() => {
    team = Team()
    fp1 = team.run_with_stall()
    tab = team.tea.open_tab("/runs/{fp1}")
    tab.click("Decline Stall")
    tab.click("Decline it")
    expect tab.has_text(css("dialog"), "This is required.")
    expect team.titles(fp1, :waiting) == ["Stall"]

    tab.type("Reason", "We have that from Imola.")
    tab.click("Cancel")
    tab.click("Defer Stall")
    expect tab.value("Note for its author") == ""
    tab.click("Defer it")
    expect tab.texts(css("#left-out :is(h3, .verdict)")) == ["Stall", "Deferred"]
  })
}

// ## Any change behind a dialog

const accept = css("dialog .confirm-buttons > :last-child")

// These give no lines if there's nothing left to ask.
fn lock_lines(model: Model) -> List<Text> {
  if model.is_locked { return [] }
  sensors = Probe.all.count(probe => model.rate(probe) > 0).with_noun("sensor", "sensors")
  deferral = match model.cards.count(card => card.status is :waiting) {
    0 => ""
    1 => " 1 waiting request will be deferred."
    count => " {count} waiting requests will be deferred."
  }

  var said: List<Text> = [
    "The car will record {sensors}, at {model.load().with_commas()} samples/s in all.{deferral} Nothing can be changed afterward.",
  ]
  missing = Probe.all
    .filter(probe => model.missing_rates()[Int(probe)] > 0)
    .map(probe => "{probe.sensor_name} at {model.missing_rates()[Int(probe)]} Hz")
  if not missing.is_empty() {
    channels = missing.size.with_noun("standing channel is", "standing channels are")
    said.push("{channels} missing: {missing.join(", ")}.")
  }

  if not model.holding_up_the_lock().is_empty() {
    said.push("The car can't measure an approved request, so the list can't be locked yet.")
  }

  said
}

fn withdrawal_lines(model: Model, card: Card) -> List<Text> {
  if model.is_locked or card.status is :declined | :withdrawn { return [] }
  way_back = "You can revise it later to ask again."
  if card.status is not :approved { return [way_back] }
  [
    "That frees {model.margin(card).with_commas()} samples/s, and everyone else keeps the rates that they need. {way_back}",
  ]
}

// The dialogs open somewhere in the first 130 calls, which is before the run can be locked.
test "both dialogs say what the model does, through 20 calls by four people" (seed: u32) {
  set_time_limit(2m)
  play(() => {
    var bench = Bench(), model = Model {}, rng = random.new(seed)
    (calls, opening) = (draw_calls(edit rng), 10 + 30 * rng.below(5))
    for call in calls[..opening] { bench.step(edit model, call) }
    at = model.cards.find_where(
      it => it.title.starts_with("Request") and not withdrawal_lines(model, it).is_empty()
    ) else return

    address = "/runs/{bench.run_id}"
    locker = bench.clients[Int(Person.tea)].open_tab("{address}?tab=logger")
    locker.click("Lock the list")
    author = bench.clients[Int(model.cards[at].author)].open_tab(address, browser: "phone")
    withdraw = "Withdraw {model.cards[at].title}"
    author.click(withdraw)
    for call in calls[opening..opening + 20] {
      before = copy model
      bench.step(edit model, call)
      if model == before { continue }
      let_pages_catch_up()
      expect lines(locker) == lock_lines(model)

      // A card that moves takes its dialog with it.
      card = model.cards[at]
      if card.status != before.cards[at].status and not withdrawal_lines(model, card).is_empty() {
        expect lines(author) == []
        author.click(withdraw)
      }

      expect lines(author) == withdrawal_lines(model, card)
    }
  })
}

type Overtaking = approval | other_lock | first_request

test "a question that the desk has overtaken closes, and says so" {
  (button, change) = each(
    ("Withdraw Mine", Overtaking.approval),
    ("Withdraw Mine", Overtaking.other_lock),
    ("Lock the list", Overtaking.other_lock),
    ("Delete run", Overtaking.first_request),
  )
  play(() => {
    team = Team()
    fp1 = team.plan("FP1")
    if change is not :first_request { _ = team.submit(team.tea, fp1, "Mine", [("Yaw rate", 100)]) }
    tab = team.tea.open_tab("/runs/{fp1}")
    tab.click(button)
    match change {
      :approval => team.approve(fp1, [team.id_of(fp1, "Mine")])
      :other_lock => signed_in("admin").send(team.locking(fp1))
      :first_request => _ = team.submit(team.ann, fp1, "Drag", [("Yaw rate", 100)])
    }

    before = team.desk(fp1)
    let_pages_catch_up()
    expect tab.count(css("dialog")) == 0 and team.desk(fp1) == before
    expect tab.has_text(css("body"), "This page changed before you could answer")
  })
}

test "a withdrawal's dialog follows a new title, and the end of the run's day" {
  play(() => {
    team = Team()
    fp1 = team.run_with_stall()
    wait(122h + 55m)  // The day is over everywhere at noon UTC on 6 March.
    (tab, stall) = (team.ann.open_tab("/runs/{fp1}"), team.request(fp1, "Stall").entry)
    tab.click("Withdraw Stall")
    renaming = Edit.of(stall.ask, team.ask("Porpoising", [("Yaw rate", 1)]))
    _ = team.ann.send(Server.requests.revise(fp1, stall.id, renaming))
    wait(6m)
    team.set_standing_rate("Fuel flow", 50)  // A page hears of the date with the next change.
    let_pages_catch_up()
    expect tab.has_text(css("dialog"), "Withdraw “Porpoising”?")
    expect lines(tab) == ["The day has passed, so you can't ask for it again on this run."]
  })
}

test "the dialog that deletes a run follows its name" {
  play(() => {
    team = Team()
    fp1 = team.plan("FP1")
    tab = team.tea.open_tab("/runs/{fp1}")
    tab.click("Delete run")
    _ = signed_in("admin").send(Server.runs.update(fp1, Edit.of(monza("FP1"), monza("FP2"))))
    let_pages_catch_up()
    expect tab.has_text(css("dialog"), "Delete Monza · FP2?")
  })
}

// ## Saying no

type Retreat = cancel | escape | enter | back

test "a question that isn't accepted decides nothing, even after one that was" {
  set_time_limit(2m)
  (button, retreat) = (each("Lock the list", "Withdraw Mine"), each(Retreat.all))
  play(() => {
    team = Team()
    fp1 = team.plan("FP1")
    _ = team.submit(team.tea, fp1, "Mine", [("Yaw rate", 100)])
    tab = team.tea.open_tab("/")
    tab.click(css(".run-card"))
    tab.click(button)
    team.rank(fp1, "Mine", :low)
    tab.click(accept)
    expect tab.has_text(css("body"), "has changed since")

    before = team.desk(fp1)
    tab.click(button)
    match retreat {
      :cancel => tab.click("Cancel")
      :escape => tab.press("escape")
      :enter => tab.press("enter")
      :back => {
        tab.back()
        tab.forward()
      }
    }

    let_pages_catch_up()
    expect team.desk(fp1) == before and tab.count(css("dialog")) == 0
    tab.click(button)
    tab.click(accept)
    expect team.desk(fp1) != before
  })
}
