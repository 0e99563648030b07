import test_tabs { css }
import server/scenarios { anonymous, kill, start }
import ../share/logger { Need }
import ../share/sensor { SensorDetails }
import ./helpers/team { Team, monza }
import ./helpers/waiting { let_the_day_pass }
import ./main { play }
import ./runs
import ./sensors

with scenarios

test "an engineer asks, withdraws, and asks again by revising" {
  play(() => {
    team = Team()
    fp1 = team.plan("FP1")
    id = team.submit(team.ann, fp1, "Aero map", [("Pitot airspeed", 200)])
    expect team.entry(fp1, id).status is :waiting
    team.ann.send(Server.requests.withdraw(fp1, Seen.of(team.entry(fp1, id))))
    expect team.entry(fp1, id).status is :withdrawn

    slower = team.ask("Aero map", [("Pitot airspeed", 50)])
    _ = team.ann.send(Server.requests.revise(fp1, id, Edit.of(team.entry(fp1, id).ask, slower)))
    expect team.entry(fp1, id) == Entry { id, ask: slower, status: :waiting, priority: :normal }
  })
}

test "nobody else can revise or withdraw a request, not even telemetry" {
  play(() => {
    team = Team()
    fp1 = team.plan("FP1")
    entry = team.entry(fp1, team.submit(team.ann, fp1, "Aero map", [("Pitot airspeed", 200)]))
    for other in [team.bo, team.tea] {
      revising = Server.requests.revise(fp1, entry.id, Edit.of(entry.ask, entry.ask))
      expect other.send(revising) fails e and e.message == "That isn't your request."
      expect other.send(Server.requests.withdraw(fp1, Seen.of(entry))) fails e
        and e.message == "That isn't your request."
    }

    expect anonymous().send(Server.desk.get(fp1)) fails e and e.kind is :signed_out
    expect anonymous().send(Server.runs.list()) fails e and e.kind is :signed_out
    expect anonymous().send(Server.requests.submit(fp1, entry.ask)) fails e
      and e.kind is :signed_out
  })
}

test "a request is refused if the car can't measure it" {
  play(() => {
    team = Team()
    fp1 = team.plan("FP1")
    _ = team.submit(team.ann, fp1, "Top", [("Tyre pressure", 20)])
    expect team.submit(team.ann, fp1, "Fast", [("Yaw rate", 1), ("Tyre pressure", 21)]) fails e
      and e.message == "Tyre pressure can't be sampled faster than 20 Hz."

    team.set_retired("Yaw rate", true)
    expect team.submit(team.ann, fp1, "Gone", [("Yaw rate", 1)]) fails e
      and e.message == "Yaw rate is no longer on the car."

    unknown = Ask { title: "Unknown", needs: [Need { sensor_id: "nothing", rate: 1 }] }
    expect team.ann.send(Server.requests.submit(fp1, unknown)) fails e and e.kind is :not_found

    // The first sensor that's wrong gives the reason.
    gone_first = Ask { ..unknown, needs: team.ask("Gone", [("Yaw rate", 1)]).needs + unknown.needs }
    expect team.ann.send(Server.requests.submit(fp1, gone_first)) fails e
      and e.message == "Yaw rate is no longer on the car."

    let_the_day_pass()
    expect team.submit(team.ann, fp1, "Late", [("Fuel flow", 1)]) fails e
      and e.message.contains("day has passed")
  })
}

fn different_needs(count: Int) -> List<Need> {
  List.filled_by(count, i => Need { sensor_id: "{i}", rate: 1 })
}

expect ask.Needs.of([]) is none
expect ask.Needs.of(different_needs(40)) is not none and ask.Needs.of(different_needs(41)) is none
expect ask.Needs.of([Need { sensor_id: "a", rate: 1 }, Need { sensor_id: "a", rate: 2 }]) is none

test "one person's limit doesn't stop anyone else" {
  play(() => {
    team = Team()
    asking = Server.requests.submit(team.plan("FP1"), team.ask("Yaw", [("Yaw rate", 1)]))
    for _ in 0..30 { _ = team.ann.send(asking) }
    expect team.ann.send(asking) fails e and e.message.contains("already have 30 requests")
    _ = team.bo.send(asking)
  })
}

test "a request keeps its run from being deleted, and its sensor from being renamed" {
  play(() => {
    team = Team()
    (fp1, yaw) = (team.plan("FP1"), team.sensor("Yaw rate"))
    _ = team.submit(team.ann, fp1, "Balance", [("Yaw rate", 100)])
    expect team.tea.send(Server.runs.delete(fp1, Seen.of(monza("FP1")))) fails e
      and e.message.contains("has requests")
    for changed in [
      SensorDetails { ..yaw.details, name: "Roll rate" },
      SensorDetails { ..yaw.details, name: "Roll rate", top_rate: 400 },
    ] {
      expect team.tea.send(Server.sensors.update(yaw.id, Edit.of(yaw.details, changed))) fails e
        and e.message.contains("has been asked for")
    }

    mended = SensorDetails { ..yaw.details, top_rate: each(99, 400, 501) }
    expect team.tea.send(Server.sensors.update(yaw.id, Edit.of(yaw.details, mended))) == mended
  })
}

test "a request is saved once, even if it's sent again after a restart" {
  play(() => {
    team = Team()
    fp1 = team.plan("FP1")
    same_call = team.ann.with_header("idempotency-key", "k1")
    id = team.submit(same_call, fp1, "Balance", [("Yaw rate", 100)])
    kill()
    start([])
    expect team.submit(same_call, fp1, "Balance", [("Yaw rate", 100)]) == id
    expect team.desk(fp1).requests.size == 1
  })
}

// ## A sensor that's retired after it was asked for

test "the requests for a retired sensor keep their costs, and can be deferred and withdrawn" {
  play(() => {
    team = Team()
    fp1 = team.busy_run()
    before = team.desk(fp1)
    team.set_retired("Pitot airspeed", true)
    expect team.desk(fp1).requests == before.requests and team.desk(fp1).channels == before.channels

    team.ann.send(team.withdrawal(fp1, team.id_of(fp1, "Aero map")))
    expect team.desk(fp1).run.load == 600
    expect team.desk(fp1).channels
      .has(Need { sensor_id: team.sensor("Pitot airspeed").id, rate: 100 })
    team.defer(fp1, team.id_of(fp1, "Bouncing"))
    expect team.desk(fp1).run.load == 0
  })
}

test "a revision has to drop a retired sensor, unless it has been put back" {
  play(() => {
    team = Team()
    fp1 = team.plan("FP1")
    both = [("Yaw rate", 100), ("Fuel flow", 10)]
    id = team.submit(team.ann, fp1, "Balance", both)
    team.ann.send(team.withdrawal(fp1, id))
    team.set_retired("Yaw rate", true)
    expect team.ann.send(team.revision(fp1, id, both)) fails e
      and e.message == "Yaw rate is no longer on the car."
    expect team.entry(fp1, id).status is :withdrawn

    _ = team.ann.send(team.revision(fp1, id, [("Fuel flow", 10)]))
    expect team.request(fp1, "Balance").margin == 10
    team.set_retired("Yaw rate", false)
    _ = team.ann.send(team.revision(fp1, id, both))
    expect team.request(fp1, "Balance").margin == 110
  })
}

test "a retired sensor is marked on its requests, stays on the list, and isn't offered"
    with test_tabs {
  play(() => {
    team = Team()
    fp1 = team.busy_run()
    team.set_retired("Yaw rate", true)
    tab = team.bo.open_tab("/runs/{fp1}")
    expect tab.texts(css(".sensor")).filter(it => it.contains("retired")) == ["Yaw rate (retired)"]
    tab.click("Logger list")
    tab.click("Download CSV")
    expect tab.downloads()[0].text().lines().has("Yaw rate,Chassis,100")
    tab.click("New request")
    tab.type("Add a sensor", "yaw")
    expect tab.is_visible("No sensor matches. Telemetry can add one.")
  })
}

test "a request for a retired sensor isn't sent on to another run" with test_tabs {
  play(() => {
    team = Team()
    (fp1, fp2) = (team.busy_run(), team.plan("FP2"))
    team.set_retired("Yaw rate", true)
    tab = team.bo.open_tab("/runs/{fp1}")
    tab.click("Ask again for Bouncing")
    tab.click("Monza · FP2 · Mar 5, 2027")
    expect tab.has_text(css("body"), "Yaw rate is no longer on the car.")
    expect team.desk(fp2).requests.is_empty()
  })
}

// ## Asking again on another run

test "a request that a lock deferred is sent on to the next run, and priced afresh" with test_tabs {
  play(() => {
    team = Team()
    (fp1, fp2) = (team.busy_run(), team.plan("FP2"))
    team.tea.send(team.locking(fp1))
    tab = team.bo.open_tab("/runs/{fp1}")
    expect not tab.is_visible("Ask again for Stall")
    tab.click("Ask again for Kerbs")
    tab.click("Monza · FP2 · Mar 5, 2027")
    expect tab.address() == "/runs/{fp2}"
    expect tab.texts(css("#waiting .price strong")) == ["+750"]
  })
}

test "two days' runs with one name can be told apart when asking again" with test_tabs {
  play(() => {
    team = Team()
    fp1 = team.busy_run()
    for day in ["2027-03-06", "2027-03-07"] {
      _ = team.tea.send(Server.runs.plan(monza("Run 1", day: day)))
    }

    tab = team.bo.open_tab("/runs/{fp1}")
    tab.click("Ask again for Bouncing")
    expect Set.of(tab.texts(css("[role=menuitem]"))).size == 2
  })
}
