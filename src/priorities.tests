// Which requests matter most.
import test_tabs { css }
import server/scenarios { kill, start }
import ../share/ask { Priority }
import ./helpers/page { set_priority }
import ./helpers/team { Team }
import ./helpers/waiting { let_pages_catch_up }
import ./main { play }

with scenarios

fn priorities(team: Team, run_id: Str) -> List<Priority> {
  team.desk(run_id).requests.map(it => it.entry.priority)
}

test "only telemetry sets a priority, which lasts until a High request is revised" {
  play(() => {
    team = Team()
    fp1 = team.busy_run()
    expect team.bo.send(team.ranking(fp1, "Kerbs", :high)) fails e and e.kind is :forbidden
    expect priorities(team, fp1) == [:normal, :normal, :normal, :normal, :normal]

    team.rank(fp1, "Kerbs", :high)
    team.rank(fp1, "Drag", :low)
    kill()
    start([])
    expect priorities(team, fp1) == [:normal, :normal, :low, :normal, :high]

    (drag, kerbs) = (team.id_of(fp1, "Drag"), team.id_of(fp1, "Kerbs"))
    for id in [drag, kerbs] { _ = team.bo.send(team.revision(fp1, id, [("Yaw rate", 50)])) }
    expect priorities(team, fp1) == [:normal, :normal, :low, :normal, :normal]

    team.bo.send(team.withdrawal(fp1, drag))
    expect team.rank(fp1, "Drag", :high) fails e and e.message == "“Drag” has been withdrawn."
    team.tea.send(team.locking(fp1))
    expect team.rank(fp1, "Kerbs", :high) fails e and e.message.contains("list is locked")
  })
}

test "a priority changes no status and no load" {
  play(() => {
    team = Team()
    fp1 = team.busy_run()
    var expected = team.desk(fp1)
    (title, priority) = (each("Bouncing", "Kerbs"), each(Priority.all))
    team.rank(fp1, title, priority)
    for edit request in expected.requests {
      if request.entry.ask.title == title { request.entry.priority = priority }
    }

    expect team.desk(fp1) == expected
  })
}

// ## On the page

test "everyone sees High and Low, and waiting cards go by priority and then by age" with test_tabs {
  play(() => {
    team = Team()
    fp1 = team.busy_run()
    (tea, bo) = (team.tea.open_tab("/runs/{fp1}"), team.bo.open_tab("/runs/{fp1}"))
    expect bo.count(css(".priority")) == 0 and not bo.is_visible("Priority of Kerbs")
    set_priority(tea, "Kerbs", :high)
    expect tea.texts(css("#waiting h3")) == ["Kerbs", "Drag", "Stall"]
    set_priority(tea, "Drag", :low)
    set_priority(tea, "Aero map", :low)
    let_pages_catch_up()
    for tab in [tea, bo] {
      expect tab.texts(css("#waiting :is(h3, .priority)"))
        == ["Kerbs", "High priority", "Stall", "Drag", "Low priority"]
      expect tab.texts(css("#approved :is(h3, .priority)"))
        == ["Aero map", "Low priority", "Bouncing"]
    }

    // A revision doesn't make Drag any younger.
    _ = team.bo.send(team.revision(fp1, team.id_of(fp1, "Drag"), [("Yaw rate", 50)]))
    team.rank(fp1, "Drag", :high)
    let_pages_catch_up()
    expect bo.texts(css("#waiting h3")) == ["Drag", "Kerbs", "Stall"]
  })
}

test "an author is told that a revision loses High, even if nothing is reworded" with test_tabs {
  play(() => {
    team = Team()
    fp1 = team.busy_run()
    priority = each(Priority.all)
    team.rank(fp1, "Kerbs", priority)
    tab = team.bo.open_tab("/runs/{fp1}")
    tab.click("Revise Kerbs")
    expect tab.has_text(css("main"), "Revising it makes it Normal.") == (priority is :high)
    tab.click("Send to the desk")
    expect tab.address() == "/runs/{fp1}"
    expect tab.texts(css(".priority")) == if priority is :low { ["Low priority"] } else { [] }
  })
}

test "a request that's asked again on another run starts there as Normal" with test_tabs {
  play(() => {
    team = Team()
    (fp1, fp2) = (team.busy_run(), team.plan("FP2"))
    team.rank(fp1, "Bouncing", each(:high, :low))
    tab = team.bo.open_tab("/runs/{fp1}")
    tab.click("Ask again for Bouncing")
    tab.click("Monza · FP2 · Mar 5, 2027")
    expect priorities(team, fp2) == [:normal]
  })
}

test "a request isn't made High for what it used to ask" with test_tabs {
  play(() => {
    team = Team()
    fp1 = team.busy_run()
    tab = team.tea.open_tab("/runs/{fp1}")
    _ = team.bo.send(team.revision(fp1, team.id_of(fp1, "Kerbs"), [("Yaw rate", 50)]))
    if each(false, true) { let_pages_catch_up() }
    set_priority(tab, "Kerbs", :high)
    expect tab.has_text(css("body"), "has changed since")
      and team.request(fp1, "Kerbs").entry.priority is :normal
    let_pages_catch_up()
    set_priority(tab, "Kerbs", :high)
    expect team.request(fp1, "Kerbs").entry.priority is :high
  })
}
