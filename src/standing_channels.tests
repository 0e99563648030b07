// A run that lacks standing channels. Each scene starts with standing rates of 100 for oil
// pressure, 10 for water temperature and 50 for yaw rate.
import calls { Edit }
import tasks
import test_tabs { BrowserTab, css }
import server/scenarios { wait }
import ../share/logger { Need }
import ./helpers/accounts { signed_in }
import ./helpers/page { listed_sensors, readouts }
import ./helpers/team { Team, monza }
import ./helpers/waiting { let_pages_catch_up, let_the_day_pass }
import ./main { play }
import ./requests
import ./runs

with scenarios, test_tabs

const oil_and_water = "Oil pressure at 100 Hz, Water temperature at 10 Hz"

// Returns the channels that it names, or "" if there's no warning.
fn warning(tab: BrowserTab) -> Text { tab.texts(css(".standing-warning p")).join("") }

// ## The warning

test "everyone sees which standing channels are missing, on either tab" {
  play(() => {
    team = Team.with_standing_rates()
    fp1 = team.run_with_two_approved()
    for person in [team.tea, team.ann] {
      tab = person.open_tab("/runs/{fp1}")
      expect tab.is_visible("2 standing channels are missing") and warning(tab) == oil_and_water
      tab.click("Logger list")
      expect warning(tab) == oil_and_water
    }
  })
}

test "the warning and its button show on a phone" {
  play(() => {
    team = Team.with_standing_rates()
    tab = team.tea.open_tab("/runs/{team.run_with_two_approved()}")
    tab.resize(390, 800)
    expect tab.is_visible(oil_and_water) and tab.is_visible(button)
  })
}

test "a channel is missing until an approved request records it at its rate or faster" {
  rate = each(99, 100, 101)
  play(() => {
    team = Team.with_standing_rates()
    fp1 = team.run_with_two_approved()
    id = team.submit(team.ann, fp1, "Health", [("Oil pressure", rate), ("Water temperature", 10)])
    tab = team.bo.open_tab("/runs/{fp1}")
    expect warning(tab) == oil_and_water

    team.approve(fp1, [id])
    let_pages_catch_up()
    expect warning(tab) == if rate == 99 { "Oil pressure at 100 Hz" } else { "" }
    expect tab.is_visible("1 standing channel is missing") == (rate == 99)
    expect tab.is_visible(css(".standing-warning")) == (rate == 99)
  })
}

test "a run that has just been planned warns of them all, has no load, and can be deleted" {
  play(() => {
    team = Team.with_standing_rates()
    tab = team.tea.open_tab("/runs/{team.plan("FP1")}")
    expect warning(tab) == "Yaw rate at 50 Hz, {oil_and_water}" and readouts(tab)[0] == "0"
    tab.click("Delete run")
    tab.click("Delete")
    expect team.tea.send(Server.runs.list()).is_empty()
  })
}

test "the lock's dialog names what's missing and allows the lock, which ends the warning" {
  play(() => {
    team = Team.with_standing_rates()
    fp1 = team.run_with_two_approved()
    tab = team.tea.open_tab("/runs/{fp1}")
    tab.click("Lock the list")
    expect tab.has_text(css("dialog"), "2 standing channels are missing: {oil_and_water}.")
    tab.click("Lock it")
    expect team.desk(fp1).run.phase is :locked and not tab.is_visible(css(".standing-warning"))
  })
}

test "with no standing rates, neither the desk nor the lock's dialog warns" {
  play(() => {
    team = Team()
    tab = team.tea.open_tab("/runs/{team.plan("FP1")}")
    tab.click("Lock the list")
    expect tab.is_visible("Lock it") and not tab.screen().contains("standing")
  })
}

// ## The press

const button = "Add the standing channels"

fn press(team: Team, run_id: Str) -> Text { team.tea.send(Server.requests.add_standing(run_id)) }

test "one press adds them all, approved and High, and they outlast the request that they shared with" {
  play(() => {
    team = Team.with_standing_rates()
    fp1 = team.run_with_two_approved()
    expect not team.ann.open_tab("/runs/{fp1}").is_visible(button)
    expect team.ann.send(Server.requests.add_standing(fp1)) fails e and e.kind is :forbidden

    tab = team.tea.open_tab("/runs/{fp1}")
    tab.click(button)
    added = team.request(fp1, "Standing channels")
    expect added.is_mine and added.entry.status is :approved and added.entry.priority is :high
    expect added.entry.ask == team.ask("Standing channels", [
      ("Yaw rate", 50), ("Oil pressure", 100), ("Water temperature", 10),
    ])
    expect tab.texts(css("#approved h3")) == ["Aero map", "Bouncing", "Standing channels"]
    expect tab.texts(css("#approved .price strong"))[2] == "110"
    expect readouts(tab)[0] == "810" and warning(tab) == "" and not tab.is_visible(button)

    team.bo.send(team.withdrawal(fp1, team.id_of(fp1, "Bouncing")))
    let_pages_catch_up()
    expect readouts(tab)[0] == "460" and warning(tab) == ""
    expect team.desk(fp1).channels.has(Need { sensor_id: team.sensor("Yaw rate").id, rate: 50 })
  })
}

test "a raised standing rate takes a second request, and clearing the rates leaves both" {
  play(() => {
    team = Team.with_standing_rates()
    fp1 = team.run_with_two_approved()
    _ = press(team, fp1)
    team.set_standing_rate("Oil pressure", 150)
    tab = team.tea.open_tab("/runs/{fp1}")
    expect readouts(tab)[0] == "810" and warning(tab) == "Oil pressure at 150 Hz"

    tab.click(button)
    expect readouts(tab)[0] == "860" and warning(tab) == ""
    expect tab.texts(css("#approved h3"))[2..] == ["Standing channels", "Standing channels"]
    expect tab.texts(css("#approved .price strong"))[2..] == ["0", "50"]

    for name in ["Oil pressure", "Water temperature", "Yaw rate"] {
      team.set_standing_rate(name, none)
    }

    expect team.desk(fp1).run.load == 860
  })
}

test "once deferred they're missing again, and a locked run takes no press" {
  play(() => {
    team = Team.with_standing_rates()
    fp1 = team.run_with_two_approved()
    team.defer(fp1, press(team, fp1))
    tab = team.tea.open_tab("/runs/{fp1}?tab=logger")
    expect readouts(tab)[0] == "700" and warning(tab) == oil_and_water

    tab.click("Lock the list")
    expect tab.has_text(css("dialog"), oil_and_water)
    tab.click("Lock it")
    expect warning(tab) == ""
    expect listed_sensors(tab) == ["Front ride height", "Pitot airspeed", "Yaw rate"]
    expect press(team, fp1) fails e and e.message.contains("is locked")
  })
}

test "a retired sensor is neither missing nor asked for, until it's put back" {
  play(() => {
    team = Team.with_standing_rates()
    fp1 = team.run_with_two_approved()
    team.set_retired("Water temperature", true)
    tab = team.tea.open_tab("/runs/{fp1}")
    expect warning(tab) == "Oil pressure at 100 Hz"

    tab.click(button)
    expect team.request(fp1, "Standing channels").entry.ask
      == team.ask("Standing channels", [("Yaw rate", 50), ("Oil pressure", 100)])
    expect readouts(tab)[0] == "800"

    team.set_retired("Water temperature", false)
    let_pages_catch_up()
    expect warning(tab) == "Water temperature at 10 Hz"
  })
}

test "two presses at once make one request" {
  play(() => {
    team = Team.with_standing_rates()
    (fp1, people) = (team.plan("FP1"), [copy team.tea, signed_in("admin")])
    statuses = simulate(only: [], () => tasks.map_index(2, i => {
      people[i].post_call(Server.requests.add_standing(fp1)).status()
    }))

    expect statuses.sorted() == [200, 400]
    expect team.desk(fp1).requests.size == 1 and team.desk(fp1).run.load == 160
  })
}

test "a press whose reply is lost makes one request, and isn't reported as refused" {
  play(() => {
    team = Team.with_standing_rates()
    fp1 = team.plan("FP1")
    tab = team.tea.open_tab("/runs/{fp1}")
    tab.set_network(:lost_reply(1))
    tab.click(button)
    wait(1m)  // The page has stopped sending it again by then.
    expect tab.texts(css(".request h3")) == ["Standing channels"]
    expect not tab.screen().contains("missing")
  })
}

test "a run whose day has passed still warns, and refuses the press" {
  play(() => {
    team = Team.with_standing_rates()
    fp1 = team.run_with_two_approved()
    let_the_day_pass()
    tab = team.tea.open_tab("/runs/{fp1}")
    tab.click(button)
    expect tab.has_text(css("body"), "This run's day has passed, so it takes no more requests.")
    expect warning(tab) == oil_and_water and team.desk(fp1).requests.size == 2
  })
}

test "a press is refused if nothing is missing" {
  play(() => {
    team = Team()
    fp1 = team.run_with_two_approved()
    for rate in [none, 100] {
      team.set_standing_rate("Yaw rate", rate)
      expect press(team, fp1) fails e
        and e.message == "No standing channel is missing from this run."
    }
  })
}

test "a press can fill the logger, and one that would overfill it saves nothing" {
  play(() => {
    team = Team.with_standing_rates()
    fp1 = team.busy_run()
    _ = team.tea.send(Server.runs.update(fp1, Edit.of(monza("FP1"), monza("FP1", 809))))
    (was, tab) = (team.desk(fp1), team.tea.open_tab("/runs/{fp1}"))
    tab.click(button)
    expect tab.has_text(
      css("body"),
      "There's no room. That would add 110 samples/s, and only 109 are free.",
    )
    expect team.desk(fp1) == was

    _ = team.tea.send(Server.runs.update(fp1, Edit.of(monza("FP1", 809), monza("FP1", 810))))
    tab.click(button)
    expect readouts(tab) == ["810", "0", "810"]
    expect team.desk(fp1).requests[..5].map(it => it.entry) == was.requests.map(it => it.entry)
  })
}

test "a press counts among the presser's 30 requests" {
  play(() => {
    team = Team.with_standing_rates()
    fp1 = team.plan("FP1")
    for i in 0..29 {
      _ = team.submit(team.tea, fp1, "Request {i}", [("Fuel flow", 1)])
    }

    team.tea.send(team.withdrawal(fp1, press(team, fp1)))
    expect press(team, fp1) fails e and e.message.contains("You already have 30 requests")
    _ = signed_in("admin").send(Server.requests.add_standing(fp1))
    expect team.desk(fp1).run.load == 160
  })
}

test "the same words start as waiting and Normal if they're revised, or sent to another run" {
  play(() => {
    team = Team.with_standing_rates()
    (fp1, fp2) = (team.plan("FP1"), team.plan("FP2"))
    id = press(team, fp1)
    wanted = team.entry(fp1, id).ask
    again = team.tea.send(Server.requests.submit(fp2, wanted))
    team.tea.send(team.withdrawal(fp1, id))
    _ = team.tea.send(Server.requests.revise(fp1, id, Edit.of(wanted, wanted)))
    for entry in [team.entry(fp1, id), team.entry(fp2, again)] {
      expect entry.status is :waiting and entry.priority is :normal
    }
  })
}
