// The suggested list. Each answer here was worked out by hand.
import calls { Seen }
import server/scenarios
import ./decisions
import ./main { play }
import ./team { Team }
import ./usual_sensors

with scenarios

// The titles of the requests that it ticks, oldest first.
fn suggested(team: Team, run_id: Str) -> List<Text> {
  team.tea.send(Server.suggestions.get(run_id)).ticks.map(entry => entry.ask.title)
}

// Returns the load that results.
fn apply_suggestion(team: Team, run_id: Str) -> Int {
  ticks = team.tea.send(Server.suggestions.get(run_id)).ticks
  team.tea.send(Server.decisions.swap(run_id, Seen.of(ticks)))
  team.desk(run_id).run.load
}

test "a suggestion drops what the car can't measure, and leaves out what was deferred" {
  play(() => {
    team = Team()
    fp1 = team.busy_run()
    if each(true, false) {
      team.set_retired("Yaw rate", true)
    } else {
      team.set_top_rate("Yaw rate", 99)
    }

    drag = team.entry(fp1, team.id_of(fp1, "Drag"))
    match each("defer", "decline", "withdraw") {
      "defer" => team.tea.send(Server.decisions.defer(fp1, Seen.of(drag), ""))
      "decline" => team.tea.send(Server.decisions.decline(fp1, Seen.of(drag), "No."))
      else => team.bo.send(team.withdrawal(fp1, drag.id))
    }

    expect suggested(team, fp1) == ["Bouncing", "Stall"]
    expect apply_suggestion(team, fp1) == 600
    team.tea.send(team.locking(fp1))
  })
}

test "a request that the car can't measure isn't suggested, even if it's High and free" {
  play(() => {
    team = Team()
    fp1 = team.plan("FP1")
    for title in ["Balance", "Turn-in"] {
      _ = team.submit(team.ann, fp1, title, [("Yaw rate", 100)])
    }

    team.rank(fp1, "Turn-in", :high)
    team.set_retired("Yaw rate", true)
    expect suggested(team, fp1) == []
  })
}

test "ties go to what's approved, then to the smaller load, and then to the first that was sent" {
  play(() => {
    team = Team()
    fp1 = team.plan("FP1")
    first = team.submit(team.ann, fp1, "Slip", [("Wheel speed", 600)])
    second = team.submit(team.bo, fp1, "Braking", [("Brake pressure", 600)])
    expect suggested(team, fp1) == ["Slip"]
    _ = team.ann.send(team.revision(fp1, first, [("Wheel speed", 600)]))
    expect suggested(team, fp1) == ["Slip"]
    _ = team.bo.send(team.revision(fp1, second, [("Brake pressure", 599)]))
    expect suggested(team, fp1) == ["Braking"]
    team.approve(fp1, [first])
    expect suggested(team, fp1) == []
  })
}

// Nine requests each have a sensor of their own, and then eleven share a costly one.
fn twenty_requests(team: Team) -> Text {
  fp1 = team.plan("FP1")
  for at, details in usual_sensors.all[..9] {
    _ = team.submit(team.ann, fp1, "Small {at + 1}", [(details.name, 100)])
  }

  for at in 1..=11 {
    _ = team.submit(team.bo, fp1, "Wheel {at}", [("Wheel speed", 800)])
  }

  fp1
}

test "twenty candidates get the best list, which taking the oldest or the cheapest would miss" {
  play(() => {
    team = Team()
    fp1 = twenty_requests(team)
    small = List.filled_by(9, at => "Small {at + 1}")
    expect suggested(team, fp1) == small[..2] + List.filled_by(11, at => "Wheel {at + 1}")
    if each(true, false) {
      expect apply_suggestion(team, fp1) == 1_000
    } else {
      for title in small[6..] { team.rank(fp1, title, :high) }
      expect suggested(team, fp1) == small and apply_suggestion(team, fp1) == 900
    }
  })
}

test "only candidates count toward the twenty" {
  play(() => {
    team = Team()
    fp1 = twenty_requests(team)
    id = team.submit(team.ann, fp1, "Late", [("Fuel flow", 1)])
    expect not team.tea.send(Server.suggestions.get(fp1)).is_surely_best
    if each(true, false) {
      team.set_retired("Fuel flow", true)
    } else {
      team.ann.send(team.withdrawal(fp1, id))
    }

    expect team.tea.send(Server.suggestions.get(fp1)).is_surely_best
  })
}

test "only telemetry gets a suggestion, and only until the lock" {
  play(() => {
    team = Team()
    fp1 = team.busy_run()
    expect team.ann.send(Server.suggestions.get(fp1)) fails e and e.kind is :forbidden
    team.tea.send(team.locking(fp1))
    expect suggested(team, fp1) fails e and e.message.contains("list is locked")
  })
}
