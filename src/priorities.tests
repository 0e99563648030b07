// Which requests matter most.
import server/scenarios { kill, start }
import ../share/ask { Priority }
import ./main { play }
import ./team { Team }

with scenarios

fn priorities(team: Team, run_id: Str) -> List<Priority> {
  team.desk(run_id).requests.map(it => it.entry.priority)
}

test "only telemetry sets a priority, which lasts until a High request is revised" {
  play(() => {
    team = Team()
    fp1 = team.busy_run()
    expect team.bo.send(team.ranking(fp1, "Kerbs", :high)) fails e and e.kind is :forbidden
    expect priorities(team, fp1) == [:normal, :normal, :normal, :normal, :normal]

    team.rank(fp1, "Kerbs", :high)
    team.rank(fp1, "Drag", :low)
    kill()
    start([])
    expect priorities(team, fp1) == [:normal, :normal, :low, :normal, :high]

    (drag, kerbs) = (team.id_of(fp1, "Drag"), team.id_of(fp1, "Kerbs"))
    for id in [drag, kerbs] { _ = team.bo.send(team.revision(fp1, id, [("Yaw rate", 50)])) }
    expect priorities(team, fp1) == [:normal, :normal, :low, :normal, :normal]

    team.bo.send(team.withdrawal(fp1, drag))
    expect team.rank(fp1, "Drag", :high) fails e and e.message == "“Drag” has been withdrawn."
    team.tea.send(team.locking(fp1))
    expect team.rank(fp1, "Kerbs", :high) fails e and e.message.contains("list is locked")
  })
}

test "a priority changes no status and no load" {
  play(() => {
    team = Team()
    fp1 = team.busy_run()
    var expected = team.desk(fp1)
    (at, priority) = (each(1, 4), each(Priority.all))
    team.rank(fp1, expected.requests[at].entry.ask.title, priority)
    expected.requests[at].entry.priority = priority
    expect team.desk(fp1) == expected
  })
}
