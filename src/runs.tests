import test_tabs { css }
import server/scenarios { wait }
import ./helpers/page { readouts }
import ./helpers/team { Team, monza }
import ./helpers/waiting { let_the_day_pass }
import ./main { play }

with scenarios

test "telemetry plans a run, edits it and deletes it" with test_tabs {
  play(() => {
    tab = Team().tea.open_tab("/")
    tab.click("Plan a run")
    tab.type("Name", "FP1")
    tab.type("Circuit", "Imola")
    tab.type("Day", "2027-02-20")
    tab.type("Logger capacity, in samples/s", "4000")
    tab.click("Open for requests")
    expect tab.is_visible("That day has passed.")
    tab.type("Day", "2027-03-01")
    tab.click("Open for requests")
    expect tab.texts(css("h1")) == ["Imola · FP1"]
    expect readouts(tab) == ["0", "4,000", "4,000"]

    tab.click("Edit run")
    tab.type("Logger capacity, in samples/s", "2500")
    tab.click("Save")
    expect readouts(tab) == ["0", "2,500", "2,500"]

    tab.click("Delete run")
    tab.click("Delete")
    expect tab.address() == "/" and tab.has_text(css("main"), "No run is open for requests.")
  })
}

test "a new run's form starts from the run that has the latest day" with test_tabs {
  play(() => {
    team = Team()
    _ = team.run_with_stall()
    tab = team.tea.open_tab("/")
    fields = ["Name", "Circuit", "Day", "Logger capacity, in samples/s"]
    tab.click("Plan a run")
    expect fields.map(field => tab.value(field)) == ["", "Monza", "", "1000"]

    for typed in [
      ["Run 1", "Imola", "2027-03-20", "4000"],
      ["FP2", "Monza", "2027-03-05", "1000"],
    ] {
      for at, field in fields { tab.type(field, typed[at]) }
      tab.click("Open for requests")
      expect tab.texts(css("h1")) == ["{typed[1]} · {typed[0]}"]
      tab.click(css("nav a", text: "Runs"))
      tab.click("Plan a run")
      expect fields.map(field => tab.value(field)) == ["", "Imola", "", "4000"]
    }
  })
}

test "a run whose day has passed can be edited, but not moved to another such day" with test_tabs {
  play(() => {
    team = Team()
    fp1 = team.run_with_stall()
    let_the_day_pass()
    tab = team.tea.open_tab("/runs/{fp1}")
    tab.click("Edit run")
    tab.type("Logger capacity, in samples/s", "1200")
    tab.click("Save")
    expect readouts(tab) == ["700", "500", "1,200"]

    tab.click("Edit run")
    tab.type("Day", "2027-03-04")
    tab.click("Save")
    expect tab.is_visible("That day has passed.")
    expect team.desk(fp1).run.details == monza("FP1", capacity: 1_200, day: "2027-03-05")
  })
}

test "runs are listed by day, and stay open until theirs is over everywhere" with test_tabs {
  play(() => {
    team = Team()
    _ = team.tea.send(Server.runs.plan(monza("FP3", day: "2027-03-06")))
    _ = team.tea.send(Server.runs.plan(monza("FP1", day: "2027-03-01")))
    wait(26h)  // 1 March isn't over everywhere until noon UTC on 2 March, an hour after this.
    expect team.ann.send(Server.runs.list()).map(it => (it.details.name, it.phase))
      == [("FP1", :open), ("FP3", :open)]
    wait(2h)
    tab = team.ann.open_tab("/")
    expect tab.texts(css(".run-card h2")) == ["FP3"]
    expect tab.texts(css("td"))
      == ["FP1", "Monza", "Mar 1, 2027", "Passed, not locked", "0", "1,000"]
  })
}

test "an engineer can't plan, edit or delete a run" with test_tabs {
  play(() => {
    team = Team()
    (id, details) = (team.plan("FP1"), monza("FP1"))
    expect not team.ann.open_tab("/").is_visible("Plan a run")
    tab = team.ann.open_tab("/runs/{id}")
    expect not tab.is_visible("Edit run") and not tab.is_visible("Delete run")

    expect team.ann.send(Server.runs.plan(details)) fails e and e.kind is :forbidden
    expect team.ann.send(Server.runs.update(id, Edit.of(details, monza("FP2")))) fails e
      and e.kind is :forbidden
    expect team.ann.send(Server.runs.delete(id, Seen.of(details))) fails e and e.kind is :forbidden
  })
}

test "wherever a run is chosen, its circuit, name and day lead to just that run" with test_tabs {
  details = [
    monza("Run 1", day: "2027-03-06"),
    monza("Run 1", day: "2027-03-07"),
    monza("Run 2", day: "2027-03-06"),
    RunDetails { ..monza("Run 1", day: "2027-03-06"), circuit: "Imola" },
  ]
  (chosen, is_asking_again) = (each(0..4), each(false, true))
  play(() => {
    team = Team()
    (fp1, ids) = (team.busy_run(), details.map(it => team.tea.send(Server.runs.plan(it))))
    tab = team.bo.open_tab(if is_asking_again { "/runs/{fp1}" } else { "/" })
    if is_asking_again { tab.click("Ask again for Bouncing") }
    RunDetails { circuit, name, day, .. } = details[chosen]
    tab.click("{circuit} · {name} · Mar {day.day}, 2027")
    expect tab.address() == "/runs/{ids[chosen]}"
  })
}
