// Each figure here was worked out by hand from `Team.busy_run`.
import calls
import test_tabs { css }
import server/scenarios { becomes_true }
import ./helpers/page { decline, defer, listed_sensors, readouts }
import ./helpers/team { Team, monza, new_sensor }
import ./helpers/waiting { let_the_day_pass, let_the_page_retry }
import ./main { play }
import ./runs

with scenarios

test "a waiting request shows what it would add, given what's approved" with test_tabs {
  play(() => {
    team = Team()
    tab = team.bo.open_tab("/runs/{team.busy_run()}")
    expect readouts(tab) == ["700", "300", "1,000"]
    expect tab.attribute(css(".logger-panel .recorded"), "style") == "width: 70%;"
    expect tab.texts(css("#waiting h3")) == ["Drag", "Stall", "Kerbs"]
    expect tab.texts(css("#waiting .price strong")) == ["Free", "+300", "+350"]
    expect tab.texts(css("#waiting .price small"))
      == ["already recorded", "of 500 asked for", "50 too many"]
    expect tab.texts(css("#waiting .sensor")) == [
      "Pitot airspeed", "Pitot airspeed", "Floor pressure", "Front ride height", "Floor pressure",
    ]
    expect tab.texts(css("#waiting .rate")) == ["150 Hz", "400 Hz", "100 Hz", "650 Hz", "100 Hz"]
    expect tab.texts(css("#waiting .effect")) == [
      "already at 200 Hz",
      "+200, up from 200 Hz",
      "+100, new",
      "+250, up from 400 Hz",
      "+100, new",
    ]
    expect tab.attribute(css("#waiting .request:last-child li:first-child .recorded"), "style")
      == "width: 61.5%;"
    expect tab.attribute(css("#waiting .request:last-child li:first-child .extra"), "style")
      == "width: 38.4%;"
  })
}

test "an approved request shows what withdrawing it would free" with test_tabs {
  play(() => {
    team = Team()
    tab = team.bo.open_tab("/runs/{team.busy_run()}")
    expect tab.texts(css("#approved h3")) == ["Aero map", "Bouncing"]
    expect tab.texts(css("#approved .price strong")) == ["100", "400"]
    expect tab.texts(css("#approved .effect")) == [
      "would drop to 100 Hz",
      "would stay at 400 Hz",
      "would stay at 200 Hz",
      "would drop to 100 Hz",
      "would stop",
    ]
  })
}

test "the logger list has each sensor once, on the screen and in the file" with test_tabs {
  play(() => {
    team = Team()
    tab = team.ann.open_tab("/runs/{team.busy_run()}?tab=logger")
    expect tab.texts(css("td")).chunks(5).map(row => row.join(" | ")) == [
      "Front ride height | Aero | 400 | 40.0% | Bouncing (400 Hz) · Aero map (100 Hz)",
      "Pitot airspeed | Aero | 200 | 20.0% | Aero map (200 Hz) · Bouncing (100 Hz)",
      "Yaw rate | Chassis | 100 | 10.0% | Bouncing (100 Hz)",
    ]

    tab.click("Download CSV")
    expect tab.downloads()[0].text().lines()[1..]
      == ["Front ride height,Aero,400", "Pitot airspeed,Aero,200", "Yaw rate,Chassis,100"]
  })
}

test "the list goes by rate, and its file has every row by name, whatever is searched for"
    with test_tabs {
  play(() => {
    team = Team()
    (fp1, name) = (team.run_with_stall(), "Brake wear, front")
    _ = team.tea.send(Server.sensors.add(new_sensor(name)))
    team.approve(fp1, [team.submit(team.ann, fp1, "Wear", [(name, 50)])])
    tab = team.ann.open_tab("/runs/{fp1}?tab=logger")
    expect listed_sensors(tab) == ["Front ride height", "Pitot airspeed", "Yaw rate", name]
    tab.type("Search", "yaw")
    expect becomes_true(2s, () => listed_sensors(tab) == ["Yaw rate"])

    tab.click("Download CSV")
    expect tab.downloads()[0].body.starts_with("\u{feff}")
    expect tab.downloads()[0].text().replace("\u{feff}", "").lines() == [
      "Sensor,System,Rate (Hz)",
      `"Brake wear, front",Powertrain,50`,
      "Front ride height,Aero,400",
      "Pitot airspeed,Aero,200",
      "Yaw rate,Chassis,100",
    ]
  })
}

test "the file's name says that it's a draft until the run is locked" with test_tabs {
  play(() => {
    team = Team()
    fp1 = team.tea.send(Server.runs.plan(monza("FP1", day: "2027-09-03")))
    tab = team.tea.open_tab("/runs/{fp1}?tab=logger")
    tab.click("Download CSV")
    tab.click("Lock the list")
    tab.click("Lock it")
    tab.click("Download CSV")
    expect tab.downloads().map(file => file.name)
      == ["2027-09-03 Monza FP1 (draft).csv", "2027-09-03 Monza FP1.csv"]
  })
}

test "only a list that can't change has the final name, and a draft has the same rows"
    with test_tabs {
  (is_locked, has_passed) = (each(false, true), each(false, true))
  play(() => {
    team = Team()
    fp1 = team.busy_run()
    if has_passed { let_the_day_pass() }
    if is_locked { team.tea.send(team.locking(fp1)) }
    tab = each(team.ann, team.tea).open_tab("/runs/{fp1}?tab=logger")
    tab.click("Download CSV")
    file = copy tab.downloads()[0]
    expect file.text().lines()[1..]
      == ["Front ride height,Aero,400", "Pitot airspeed,Aero,200", "Yaw rate,Chassis,100"]

    withdrawal = team.withdrawal(fp1, team.id_of(fp1, "Aero map"))
    can_change = team.ann.post_call(withdrawal).status() == 200
    expect file.name == "2027-03-05 Monza FP1{if can_change { " (draft)" } else { "" }}.csv"
  })
}

test "a run's card has its room and its counts" with test_tabs {
  play(() => {
    team = Team()
    _ = team.busy_run()
    tab = team.ann.open_tab("/")
    expect tab.texts(css(".room")) == ["300 of 1,000 samples/s free"]
    expect tab.texts(css(".run-card .badge")) == ["3 waiting", "2 approved"]
  })
}

test "an empty run says so, and so does one that doesn't exist" with test_tabs {
  play(() => {
    team = Team()
    tab = team.ann.open_tab("/runs/{team.plan("FP1")}")
    expect tab.texts(css(".empty"))
      == ["Nothing is waiting for a decision.", "Nothing has been approved."]
    tab.visit("/runs/nothing")
    expect tab.is_visible("There's no such run. It may have been deleted.")
  })
}

// ## Deciding and withdrawing

test "an approval changes the costs on everyone's screen" with test_tabs {
  play(() => {
    team = Team()
    address = "/runs/{team.busy_run()}"
    (tea, bo) = (team.tea.open_tab(address), team.bo.open_tab(address))
    expect tea.is_disabled("Approve Kerbs")
    tea.set_network(each(:ok, :lost_reply(1)))
    tea.click("Approve Stall")
    let_the_page_retry()
    for tab in [tea, bo] {
      expect readouts(tab) == ["1,000", "0", "1,000"]
      expect tab.texts(css("#waiting .price strong")) == ["Free", "+250"]
      expect tab.texts(css("#approved .price strong")) == ["0", "400", "300"]
      expect not tab.has_text(css("body"), "already been approved")
    }
  })
}

test "a withdrawal frees what it said, and the others keep their rates" with test_tabs {
  play(() => {
    team = Team()
    tab = team.bo.open_tab("/runs/{team.busy_run()}")
    tab.click("Withdraw Bouncing")
    expect tab.has_text(css("dialog"), "That frees 400 samples/s")
    tab.click(css("dialog button", text: "Withdraw"))
    expect readouts(tab) == ["300", "700", "1,000"]
    expect tab.texts(css("#left-out .verdict")) == ["Withdrawn"]
    tab.click("Logger list")
    expect listed_sensors(tab) == ["Pitot airspeed", "Front ride height"]
    expect tab.texts(css("td strong")) == ["200", "100"]
  })
}

test "ticked requests are priced together, and approved only if they fit together" with test_tabs {
  play(() => {
    team = Team()
    tab = team.tea.open_tab("/runs/{team.busy_run()}")
    tab.click("Try with others: Stall")
    tab.click("Try with others: Kerbs")
    expect tab.is_visible("2 requests would add 550 samples/s")
    expect tab.texts(css(".batch-bar small"))
      == ["That's 250 more than there's room for. They save 100 by sharing sensors."]
    expect tab.attribute(css(".batch-bar .extra"), "style") == "width: 44%;"
    expect tab.attribute(css(".batch-bar .limit"), "style") == "left: 80%;"
    expect tab.is_disabled("Approve together")

    tab.click("Try with others: Kerbs")
    tab.click("Try with others: Drag")
    expect tab.is_visible("That fits, and leaves 0 free.")
    tab.click("Approve together")
    expect tab.texts(css("#waiting h3")) == ["Kerbs"] and tab.count(css(".batch-bar")) == 0
  })
}

test "a press is stopped once if the request has just been revised" with test_tabs {
  play(() => {
    team = Team()
    fp1 = team.busy_run()
    tab = team.tea.open_tab("/runs/{fp1}")
    tab.click("Try with others: Drag")
    tab.click("Try with others: Stall")
    _ = team.bo.send(team.revision(fp1, team.id_of(fp1, "Drag"), [("Pitot airspeed", 450)]))
    expect becomes_true(15s, () => tab.is_visible("450 Hz"))

    // The revision has unticked Drag, which leaves Stall in the batch.
    (button, load) = each(("Approve Drag", "950"), ("Approve together", "1,000"))
    tab.click(button)
    expect tab.has_text(css("body"), "has changed since") and readouts(tab)[0] == "700"
    tab.click(button)
    expect readouts(tab)[0] == load
  })
}

test "an author reads why their request was deferred or declined" with test_tabs {
  play(() => {
    team = Team()
    address = "/runs/{team.busy_run()}"
    tea = team.tea.open_tab(address)
    defer(tea, "Kerbs", "No room today.")
    decline(tea, "Drag", "We have that from Imola.")
    expect team.bo.open_tab(address).texts(css("#left-out .verdict"))
      == ["Declined We have that from Imola.", "Deferred No room today."]
  })
}

test "an engineer only has buttons on their own requests" with test_tabs {
  play(() => {
    team = Team()
    tab = team.ann.open_tab("/runs/{team.busy_run()}")
    expect tab.texts(css(".request button")) == ["Withdraw", "Withdraw"]
    expect tab.is_visible("Withdraw Stall") and tab.is_visible("Withdraw Aero map")
    tab.click("Try with others: Drag")
    expect tab.is_visible("1 request would add 0 samples/s")
      and not tab.is_visible("Approve together")
  })
}

test "a page from an earlier release can still read who is staff" {
  play(() => {
    team = Team()
    reading = Server.desk.get(team.plan("FP1"))
    expect team.tea.post_call(reading).contains(`"may_manage":true`)
    expect team.ann.post_call(reading).contains(`"may_manage":false`)
  })
}
