// A run that has as many requests as it takes.
import calls { Edit, Seen }
import test_tabs { css }
import server/scenarios { TestClient }
import ../share/ask { Ask }
import ../share/logger { Need }
import ../share/run_details { RunDetails }
import ./decisions { WholeRun }
import ./desk { Entry }
import ./helpers/accounts { invited }
import ./helpers/team { Team, monza, new_sensor }
import ./main { play }
import ./requests
import ./run { most_requests }
import ./sensors

const refusal = "This run is full. It takes at most 300 requests."

// Every part is as long as is allowed.
fn largest_ask(letter: Str, sensor_ids: [Text]) -> Ask {
  needs = sensor_ids.map(sensor_id => Need { sensor_id, rate: 1_000_000 })
  Ask { title: letter.repeat(80), purpose: letter.repeat(500), needs }
}

fn add_forty_sensors(team: Team) -> List<Text> {
  List.filled_by(40, i => {
    team.tea.send(Server.sensors.add(new_sensor("Knock {i}", top_rate: 1_000_000)))
  })
}

// Ten people each ask thirty times. Returns the last of them, and the id of their last request.
fn fill(run_id: Str, wanted: Ask) -> (TestClient, Text) {
  authors = List.filled_by(10, i => invited("engineer{i}").0)
  ids = List.filled_by(300, i => authors[i / 30].send(Server.requests.submit(run_id, wanted)))
  (copy authors[9], copy ids[299])
}

test "a run takes 300 of the largest requests and no more, and can be locked"
    with scenarios, test_tabs {
  set_time_limit(5m)
  play(() => {
    team = Team()
    (fp1, fp2) = (team.plan("FP1"), team.plan("FP2"))
    (author, id) = fill(fp1, largest_ask("🏎", add_forty_sensors(team)))
    author.send(team.withdrawal(fp1, id))

    expect team.submit(team.ann, fp1, "Late", [("Yaw rate", 1)]) fails e and e.message == refusal
    team.set_standing_rate("Oil pressure", 100)
    expect team.tea.send(Server.requests.add_standing(fp1)) fails e and e.message == refusal
    team.approve(fp2, [team.submit(team.ann, fp2, "Balance", [("Yaw rate", 1)])])
    tab = team.ann.open_tab("/runs/{fp2}")
    tab.click("Ask again for Balance")
    tab.click("Monza · FP1 · Mar 5, 2027")
    expect tab.has_text(css("body"), refusal)

    was = team.entry(fp1, id).ask
    _ = author.send(Server.requests.revise(fp1, id, Edit.of(was, Ask {
      ..was,
      title: "🏁".repeat(80),
    })))

    expect team.desk(fp1).run.waiting_count == 300
    teas_tab = team.tea.open_tab("/runs/{fp1}?tab=logger")
    teas_tab.click("Lock the list")
    teas_tab.click("Lock it")
    board = team.desk(fp1)
    expect board.run.phase is :locked and board.requests.size == 300
  })
}

// JSON takes from one byte to six for a letter. These calls name no run, so one that's small enough
// to be read is told so.
test "the largest lock and the largest batch fit in a call, whatever they're written in"
    with scenarios {
  set_time_limit(2m)
  letter = each("a", "\"", "<", "è", "\u{1}", "\u{7f}", "€", "🏎", "\u{10ffff}")
  play(() => {
    team = Team()
    sensor_ids = add_forty_sensors(team)
    (id, ask) = (copy sensor_ids[0], largest_ask(letter, sensor_ids))  // All ids are as long.
    entries = List.filled(most_requests, Entry { id, ask, status: :withdrawn, priority: :normal })
    details = RunDetails { ..monza(letter.repeat(60), 100_000_000), circuit: letter.repeat(60) }
    for call in [
      Server.decisions.lock(id, Seen.of(WholeRun { details, entries })),
      Server.decisions.approve(id, Seen.of(entries)),
      Server.decisions.swap(id, Seen.of(entries)),
    ] {
      expect team.tea.send(call) fails e and e.message.contains("no such run")
    }
  })
}
