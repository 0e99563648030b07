// Taking requests off and putting others on, in one step. The figures are from `Team.busy_run`.
import server/scenarios
import ./main { play }
import ./team { Team }

with scenarios

test "a swap only has to fit once it's done, and defers what comes off" {
  play(() => {
    team = Team()
    fp1 = team.busy_run()
    (before, swap) = (team.desk(fp1), team.swapping(fp1, ["Kerbs", "Bouncing"]))
    expect team.ann.send(swap) fails e and e.kind is :forbidden
    expect team.tea.send(team.swapping(fp1, ["Bouncing", "Stall", "Kerbs"])) fails e
      and e.message == "There's no room. The load would be 1,150 samples/s, which is 150 too many."
    expect team.desk(fp1) == before

    team.tea.send(swap)
    expect team.desk(fp1).requests.map(it => "{it.entry.status.label}: {it.note}") == [
      "Approved: ",
      "Deferred: It was taken off to make room.",
      "Waiting: ",
      "Waiting: ",
      "Approved: ",
    ]
    expect team.desk(fp1).run.load == 950
  })
}

test "a swap needn't put anything on, and can bring back what another took off" {
  play(() => {
    team = Team()
    fp1 = team.busy_run()
    before = team.desk(fp1)
    team.tea.send(team.swapping(fp1, ["Aero map", "Bouncing"]))
    expect team.desk(fp1).run.load == 0 and team.titles(fp1, :deferred) == ["Aero map", "Bouncing"]
    team.tea.send(team.swapping(fp1, ["Aero map", "Bouncing"]))
    expect team.desk(fp1) == before
  })
}

test "a swap names at least one request, each once, and none that's withdrawn" {
  play(() => {
    team = Team()
    fp1 = team.busy_run()
    team.bo.send(team.withdrawal(fp1, team.id_of(fp1, "Drag")))
    before = team.desk(fp1)
    choices: List<List<Str>> = [[], ["Bouncing", "Bouncing"], ["Bouncing", "Drag"]]
    for titles in choices {
      expect team.tea.send(team.swapping(fp1, titles)) fails e and e.kind is :invalid
    }

    expect team.desk(fp1) == before
  })
}

test "what the car can't measure can come off, but can't go on" {
  play(() => {
    team = Team()
    fp1 = team.busy_run()
    for name in ["Yaw rate", "Floor pressure"] { team.set_retired(name, true) }
    expect team.tea.send(team.swapping(fp1, ["Bouncing", "Kerbs"])) fails e
      and e.message
        == "That swap can't be applied. In “Kerbs”, Floor pressure is no longer on the car."
    expect team.titles(fp1, :approved) == ["Aero map", "Bouncing"]
    team.tea.send(team.swapping(fp1, ["Bouncing", "Drag"]))
    expect team.titles(fp1, :approved) == ["Aero map", "Drag"]
  })
}

test "a tick to put a request on doesn't take it off, once someone else has approved it" {
  play(() => {
    team = Team()
    fp1 = team.busy_run()
    swap = team.swapping(fp1, ["Bouncing", "Drag"])
    team.approve(fp1, [team.id_of(fp1, "Drag")])
    expect team.tea.send(swap) fails e and e.message == "“Drag” has already been approved."
  })
}

test "a swap is saved whole or not at all, and once, even if the server crashes" {
  set_time_limit(2m)
  play(() => {
    team = Team()
    fp1 = team.busy_run()
    swap = team.swapping(fp1, ["Bouncing", "Kerbs"])
    same_call = team.tea.with_header("idempotency-key", "k1")
    _ = simulate(() => same_call.post_call(swap))
    expect team.desk(fp1).run.load is 700 | 950
    same_call.send(swap)
    expect team.titles(fp1, :approved) == ["Aero map", "Kerbs"]
  })
}
