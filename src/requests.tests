import server/scenarios { anonymous, kill, start, wait }
import ../share/logger { Need }
import ../share/sensor { SensorDetails }
import ./main { play }
import ./runs
import ./sensors
import ./team { Team, monza }

with scenarios

test "an engineer asks, withdraws, and asks again by revising" {
  play(() => {
    team = Team()
    fp1 = team.plan("FP1")
    id = team.submit(team.ann, fp1, "Aero map", [("Pitot airspeed", 200)])
    expect team.entry(fp1, id).status is :waiting
    team.ann.send(Server.requests.withdraw(fp1, Seen.of(team.entry(fp1, id))))
    expect team.entry(fp1, id).status is :withdrawn

    slower = team.ask("Aero map", [("Pitot airspeed", 50)])
    _ = team.ann.send(Server.requests.revise(fp1, id, Edit.of(team.entry(fp1, id).ask, slower)))
    expect team.entry(fp1, id) == Entry { id, ask: slower, status: :waiting }
  })
}

test "nobody else can revise or withdraw a request, not even telemetry" {
  play(() => {
    team = Team()
    fp1 = team.plan("FP1")
    entry = team.entry(fp1, team.submit(team.ann, fp1, "Aero map", [("Pitot airspeed", 200)]))
    for other in [team.bo, team.tea] {
      revising = Server.requests.revise(fp1, entry.id, Edit.of(entry.ask, entry.ask))
      expect other.send(revising) fails e and e.message == "That isn't your request."
      expect other.send(Server.requests.withdraw(fp1, Seen.of(entry))) fails e
        and e.message == "That isn't your request."
    }

    expect anonymous().send(Server.desk.get(fp1)) fails e and e.kind is :signed_out
    expect anonymous().send(Server.runs.list()) fails e and e.kind is :signed_out
    expect anonymous().send(Server.requests.submit(fp1, entry.ask)) fails e
      and e.kind is :signed_out
  })
}

test "a request is refused if the car can't measure it" {
  play(() => {
    team = Team()
    fp1 = team.plan("FP1")
    _ = team.submit(team.ann, fp1, "Top", [("Tyre pressure", 20)])
    expect team.submit(team.ann, fp1, "Fast", [("Yaw rate", 1), ("Tyre pressure", 21)]) fails e
      and e.message == "Tyre pressure can't be sampled faster than 20 Hz."

    team.tea.send(Server.sensors.set_retired(team.sensor("Yaw rate").id, true))
    expect team.submit(team.ann, fp1, "Gone", [("Yaw rate", 1)]) fails e
      and e.message == "Yaw rate is no longer on the car."

    unknown = Ask { title: "Unknown", needs: [Need { sensor_id: "nothing", rate: 1 }] }
    expect team.ann.send(Server.requests.submit(fp1, unknown)) fails e and e.kind is :not_found

    wait(144h)
    expect team.submit(team.ann, fp1, "Late", [("Fuel flow", 1)]) fails e
      and e.message.contains("day has passed")
  })
}

expect ask.Needs.of([]) is none
expect ask.Needs.of([Need { sensor_id: "a", rate: 1 }, Need { sensor_id: "a", rate: 2 }]) is none

test "one person's limit doesn't stop anyone else" {
  play(() => {
    team = Team()
    asking = Server.requests.submit(team.plan("FP1"), team.ask("Yaw", [("Yaw rate", 1)]))
    for _ in 0..30 { _ = team.ann.send(asking) }
    expect team.ann.send(asking) fails e and e.message.contains("already have 30 requests")
    _ = team.bo.send(asking)
  })
}

test "a request keeps its run from being deleted, and its sensor from being renamed or slowed" {
  play(() => {
    team = Team()
    (fp1, yaw) = (team.plan("FP1"), team.sensor("Yaw rate"))
    _ = team.submit(team.ann, fp1, "Balance", [("Yaw rate", 100)])
    expect team.tea.send(Server.runs.delete(fp1, Seen.of(monza("FP1")))) fails e
      and e.message.contains("has requests")
    for changed in [
      SensorDetails { ..yaw.details, name: "Roll rate" },
      SensorDetails { ..yaw.details, top_rate: 499 },
    ] {
      expect team.tea.send(Server.sensors.update(yaw.id, Edit.of(yaw.details, changed))) fails e
        and e.message.contains("has been asked for")
    }

    faster = SensorDetails { ..yaw.details, top_rate: 501 }
    expect team.tea.send(Server.sensors.update(yaw.id, Edit.of(yaw.details, faster))) == faster
  })
}

test "a request is saved once, even if it's sent again after a restart" {
  play(() => {
    team = Team()
    fp1 = team.plan("FP1")
    same_call = team.ann.with_header("idempotency-key", "k1")
    id = team.submit(same_call, fp1, "Balance", [("Yaw rate", 100)])
    kill()
    start([])
    expect team.submit(same_call, fp1, "Balance", [("Yaw rate", 100)]) == id
    expect team.desk(fp1).requests.size == 1
  })
}
