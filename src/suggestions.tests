// The suggested list. Each answer here was worked out by hand.
import calls { Seen }
import test_tabs { BrowserTab, css }
import server/scenarios { becomes_true }
import ./decisions
import ./helpers/page { bar, readouts, set_priority }
import ./helpers/team { Team }
import ./helpers/waiting { let_pages_catch_up, let_the_day_pass }
import ./main { play }
import ./usual_sensors

with scenarios

// The titles of the requests that it ticks, oldest first.
fn suggested(team: Team, run_id: Str) -> List<Text> {
  team.tea.send(Server.suggestions.get(run_id)).ticks.map(entry => entry.ask.title)
}

// Returns the load that results.
fn apply_suggestion(team: Team, run_id: Str) -> Int {
  ticks = team.tea.send(Server.suggestions.get(run_id)).ticks
  team.tea.send(Server.decisions.swap(run_id, Seen.of(ticks)))
  team.desk(run_id).run.load
}

test "a suggestion drops what the car can't measure, and leaves out what was deferred" {
  play(() => {
    team = Team()
    fp1 = team.busy_run()
    if each(true, false) {
      team.set_retired("Yaw rate", true)
    } else {
      team.set_top_rate("Yaw rate", 99)
    }

    drag = team.id_of(fp1, "Drag")
    match each("defer", "decline", "withdraw") {
      "defer" => team.defer(fp1, drag)
      "decline" => team.decline(fp1, drag)
      else => team.bo.send(team.withdrawal(fp1, drag))
    }

    expect suggested(team, fp1) == ["Bouncing", "Stall"]
    expect apply_suggestion(team, fp1) == 600
    team.tea.send(team.locking(fp1))
  })
}

test "a request that the car can't measure isn't suggested, even if it's High and free" {
  play(() => {
    team = Team()
    fp1 = team.plan("FP1")
    for title in ["Balance", "Turn-in"] {
      _ = team.submit(team.ann, fp1, title, [("Yaw rate", 100)])
    }

    team.rank(fp1, "Turn-in", :high)
    team.set_retired("Yaw rate", true)
    expect suggested(team, fp1) == []
  })
}

test "ties go to what's approved, then to the smaller load, and then to the first that was sent" {
  play(() => {
    team = Team()
    fp1 = team.plan("FP1")
    first = team.submit(team.ann, fp1, "Slip", [("Wheel speed", 600)])
    second = team.submit(team.bo, fp1, "Braking", [("Brake pressure", 600)])
    expect suggested(team, fp1) == ["Slip"]
    _ = team.ann.send(team.revision(fp1, first, [("Wheel speed", 600)]))
    expect suggested(team, fp1) == ["Slip"]
    _ = team.bo.send(team.revision(fp1, second, [("Brake pressure", 599)]))
    expect suggested(team, fp1) == ["Braking"]
    team.approve(fp1, [first])
    expect suggested(team, fp1) == []
  })
}

// Nine requests each have a sensor of their own, and then eleven share a costly one.
fn twenty_requests(team: Team) -> Text {
  fp1 = team.plan("FP1")
  for at, details in usual_sensors.all[..9] {
    _ = team.submit(team.ann, fp1, "Small {at + 1}", [(details.name, 100)])
  }

  for at in 1..=11 {
    _ = team.submit(team.bo, fp1, "Wheel {at}", [("Wheel speed", 800)])
  }

  fp1
}

test "twenty candidates get the best list, which taking the oldest or the cheapest would miss" {
  play(() => {
    team = Team()
    fp1 = twenty_requests(team)
    small = List.filled_by(9, at => "Small {at + 1}")
    expect suggested(team, fp1) == small[..2] + List.filled_by(11, at => "Wheel {at + 1}")
    if each(true, false) {
      expect apply_suggestion(team, fp1) == 1_000
    } else {
      for title in small[6..] { team.rank(fp1, title, :high) }
      expect suggested(team, fp1) == small and apply_suggestion(team, fp1) == 900
    }
  })
}

test "only candidates count toward the twenty" {
  play(() => {
    team = Team()
    fp1 = twenty_requests(team)
    id = team.submit(team.ann, fp1, "Late", [("Fuel flow", 1)])
    expect not team.tea.send(Server.suggestions.get(fp1)).is_surely_best
    if each(true, false) {
      team.set_retired("Fuel flow", true)
    } else {
      team.ann.send(team.withdrawal(fp1, id))
    }

    expect team.tea.send(Server.suggestions.get(fp1)).is_surely_best
  })
}

test "only telemetry gets a suggestion, and only until the lock" {
  play(() => {
    team = Team()
    fp1 = team.busy_run()
    expect team.ann.send(Server.suggestions.get(fp1)) fails e and e.kind is :forbidden
    team.tea.send(team.locking(fp1))
    expect suggested(team, fp1) fails e and e.message.contains("list is locked")
  })
}

// ## On the page

fn ticked(tab: BrowserTab) -> List<Str> {
  ["Aero map", "Bouncing", "Drag", "Stall", "Kerbs"].filter(title => {
    ["Try taking off: {title}", "Try with others: {title}"].any(
      box => tab.is_visible(box) and tab.is_checked(box)
    )
  })
}

fn remark(tab: BrowserTab) -> Text { tab.texts(css(".suggest p, .batch-bar .caveat")).join(" ") }

test "a suggestion replaces the ticks, follows the priorities, and saves nothing" with test_tabs {
  play(() => {
    team = Team()
    fp1 = team.busy_run()
    (before, tab) = (team.desk(fp1), team.tea.open_tab("/runs/{fp1}"))
    tab.click("Try taking off: Aero map")
    tab.click("Suggest a list")
    expect ticked(tab) == ["Drag", "Stall"] and bar(tab).has("The load would be 1,000 samples/s.")
    expect team.desk(fp1) == before and remark(tab) == ""

    set_priority(tab, "Kerbs", :high)
    expect tab.texts(css("#waiting h3")) == ["Kerbs", "Drag", "Stall"]
    tab.click("Suggest a list")
    expect ticked(tab) == ["Bouncing", "Drag", "Kerbs"]
    expect bar(tab)[1..3] == ["Coming off: “Bouncing”", "The load would be 950 samples/s."]

    set_priority(tab, "Aero map", :low)
    tab.click("Suggest a list")
    expect ticked(tab) == ["Aero map", "Drag", "Kerbs"]
    expect bar(tab)[1..3] == ["Coming off: “Aero map”", "The load would be 1,000 samples/s."]
    expect readouts(tab)[0] == "700" and team.titles(fp1, :approved) == ["Aero map", "Bouncing"]

    // She alters the ticks before she applies them.
    tab.click("Try with others: Drag")
    tab.click("Apply the swap")
    expect team.titles(fp1, :approved) == ["Bouncing", "Kerbs"] and readouts(tab)[0] == "950"
  })
}

test "the page says that there's nothing to change, until the desk changes" with test_tabs {
  play(() => {
    team = Team()
    fp1 = team.plan("FP1")
    tab = team.tea.open_tab("/runs/{fp1}")
    tab.click("Suggest a list")
    expect remark(tab) == "There's nothing to change."

    _ = team.submit(team.ann, fp1, "Slip", [("Wheel speed", 600)])
    _ = team.submit(team.bo, fp1, "Braking", [("Brake pressure", 599)])
    let_pages_catch_up()
    expect remark(tab) == ""
    tab.click("Suggest a list")
    expect tab.is_checked("Try with others: Braking")
    tab.click("Approve Slip")
    tab.click("Suggest a list")
    let_pages_catch_up()
    expect remark(tab) == "There's nothing to change." and bar(tab) == []
  })
}

test "with over twenty candidates, the page says that the list may not be the best" with test_tabs {
  play(() => {
    team = Team()
    fp1 = twenty_requests(team)
    tab = team.tea.open_tab("/runs/{fp1}")
    tab.click("Suggest a list")
    expect remark(tab) == ""

    _ = team.submit(team.ann, fp1, "Late", [("Driveshaft torque", 2_000)])
    let_pages_catch_up()
    tab.click("Suggest a list")
    caveat = "With so many requests, this list may not be the best."
    expect remark(tab) == caveat
    tab.click("Logger list")
    tab.click("Requests")
    expect remark(tab) == caveat
    tab.click("Approve together")
    expect remark(tab) == ""
    tab.click("Suggest a list")
    expect remark(tab) == "There's nothing to change. {caveat}"
  })
}

test "a suggestion that crosses a change to the desk isn't shown in part" with test_tabs {
  play(() => {
    team = Team()
    fp1 = team.busy_run()
    tab = team.tea.open_tab("/runs/{fp1}")
    team.rank(fp1, "Kerbs", :high)  // The page hasn't heard of this yet.
    tab.click("Suggest a list")
    expect ticked(tab) == [] and tab.has_text(css("body"), "The desk has just changed.")
    let_pages_catch_up()
    tab.click("Suggest a list")
    expect ticked(tab) == ["Bouncing", "Drag", "Kerbs"]
  })
}

test "a late suggestion isn't taken for one about the desk that's now shown" with test_tabs {
  play(() => {
    team = Team()
    fp1 = team.plan("FP1")
    tab = team.tea.open_tab("/runs/{fp1}")
    tab.set_network(:late_reply(20s), only: "suggestions")
    tab.click("Suggest a list")
    _ = team.submit(team.ann, fp1, "Slip", [("Wheel speed", 600)])
    expect becomes_true(25s, () => tab.has_text(css("body"), "The desk has just changed."))
    expect remark(tab) == ""
  })
}

test "a suggestion that arrives behind the logger's list is kept, unless the desk has changed"
    with test_tabs {
  has_changed = each(false, true)
  play(() => {
    team = Team()
    fp1 = team.busy_run()
    tab = team.tea.open_tab("/runs/{fp1}")
    tab.set_network(:late_reply(20s), only: "suggestions")
    tab.click("Suggest a list")
    tab.click("Logger list")
    if has_changed { team.rank(fp1, "Kerbs", :high) }
    expect becomes_true(25s, () => tab.has_text(css("body"), "The desk has just changed."))
      == has_changed
    tab.click("Requests")
    expect ticked(tab) == if has_changed { [] } else { ["Drag", "Stall"] }
  })
}

test "telemetry is offered a suggestion until the lock, even once the day has passed"
    with test_tabs {
  play(() => {
    team = Team()
    fp1 = team.busy_run()
    if each(false, true) { let_the_day_pass() }
    expect not team.ann.open_tab("/runs/{fp1}").is_visible("Suggest a list")
    tab = team.tea.open_tab("/runs/{fp1}")
    tab.click("Suggest a list")
    expect ticked(tab) == ["Drag", "Stall"]
    tab.click("Lock the list")
    tab.click("Lock it")
    expect not tab.is_visible("Suggest a list") and tab.count(css(".request input")) == 0
    expect bar(tab) == []
  })
}
