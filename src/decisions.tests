import calls { Edit }
import tasks
import test_tabs { css }
import server/scenarios
import ./helpers/team { Team, monza }
import ./main { play }
import ./requests
import ./runs

with scenarios

test "a batch that doesn't fit is refused whole" {
  play(() => {
    team = Team()
    fp1 = team.plan("FP1")
    front = team.submit(team.ann, fp1, "Front", [("Front damper travel", 600)])
    rear = team.submit(team.bo, fp1, "Rear", [("Rear damper travel", 401)])
    expect team.approve(fp1, [front, rear]) fails e and e.message.contains("would add 1,001")
    expect team.desk(fp1).run.waiting_count == 2 and team.desk(fp1).run.load == 0
  })
}

test "of three approvals that race for room for two, exactly two succeed" {
  play(() => {
    team = Team()
    fp1 = team.plan("FP1")
    ids = ["Pitot airspeed", "Yaw rate", "Wheel speed"].map(
      name => team.submit(team.ann, fp1, name, [(name, 400)])
    )
    approvals = ids.map(id => team.approval(fp1, [id]))
    replies = simulate(only: [], () => tasks.map_index(3, i => team.tea.post_call(approvals[i])))
    expect replies.count(reply => reply.status() == 200) == 2
    expect team.desk(fp1).run.load == 800
  })
}

test "if an approval races a cut in capacity, only one of them is saved" {
  play(() => {
    team = Team()
    fp1 = team.plan("FP1")
    approval = team.approval(fp1, [team.submit(team.ann, fp1, "Slip", [("Wheel speed", 800)])])
    cut = Server.runs.update(fp1, Edit.of(monza("FP1"), monza("FP1", 500)))
    replies = simulate(only: [], () => tasks.map_index(2, i => {
      if i == 0 { team.tea.post_call(approval) } else { team.tea.post_call(cut) }
    }))

    expect replies.count(reply => reply.status() == 200) == 1
    expect team.desk(fp1).run.load <= team.desk(fp1).run.details.capacity
  })
}

test "a batch is saved whole or not at all, even if the server crashes" {
  set_time_limit(2m)
  play(() => {
    team = Team()
    fp1 = team.plan("FP1")
    ids = ["Pitot airspeed", "Yaw rate"].map(name => team.submit(team.ann, fp1, name, [
      (name, 400),
    ]))
    (approval, same_call) = (team.approval(fp1, ids), team.tea.with_header("idempotency-key", "k1"))
    _ = simulate(() => same_call.post_call(approval))
    expect team.desk(fp1).run.load is 0 | 800
    same_call.send(approval)
    expect team.desk(fp1).run.load == 800
  })
}

test "a request that has been revised or withdrawn isn't decided from an old screen" {
  play(() => {
    team = Team()
    fp1 = team.plan("FP1")
    id = team.submit(team.ann, fp1, "Slip", [("Wheel speed", 80)])
    old_calls = [team.approval(fp1, [id]), team.deferral(fp1, id), team.declining(fp1, id)]
    _ = team.ann.send(team.revision(fp1, id, [("Wheel speed", 800)]))
    for call in old_calls {
      expect team.tea.send(call) fails e and e.code == "changed_elsewhere"
    }

    team.ann.send(team.withdrawal(fp1, id))
    for call in old_calls {
      expect team.tea.send(call) fails e and e.message == "“Slip” has been withdrawn."
    }
  })
}

test "an approved request can't be revised, but telemetry can take its room back" {
  play(() => {
    team = Team()
    fp1 = team.plan("FP1")
    id = team.submit(team.ann, fp1, "Slip", [("Wheel speed", 800)])
    team.approve(fp1, [id])
    entry = team.entry(fp1, id)
    expect team.ann.send(Server.requests.revise(fp1, id, Edit.of(entry.ask, entry.ask))) fails e
      and e.message.contains("Withdraw it before")
    expect team.decline(fp1, id, " ") fails e and e.message == "Tell them why it's declined."

    team.tea.send(each(team.deferral(fp1, id, "Later."), team.declining(fp1, id, "Later.")))
    expect team.desk(fp1).run.load == 0 and team.request(fp1, "Slip").note == "Later."
    team.approve(fp1, [id])
    expect team.desk(fp1).run.load == 800 and team.request(fp1, "Slip").note == ""
  })
}

test "an engineer can't decide, even on their own request" {
  play(() => {
    team = Team()
    fp1 = team.plan("FP1")
    id = team.submit(team.ann, fp1, "Slip", [("Wheel speed", 80)])
    for call in [team.approval(fp1, [id]), team.deferral(fp1, id), team.declining(fp1, id)] {
      expect team.ann.send(call) fails e and e.kind is :forbidden
    }
  })
}

// ## Locking

test "locking defers what's waiting, and leaves no buttons" with test_tabs {
  play(() => {
    team = Team()
    address = "/runs/{team.busy_run()}"
    expect not team.ann.open_tab(address).is_visible("Lock the list")
    tab = team.tea.open_tab(address)
    tab.click("Lock the list")
    expect tab.has_text(css("dialog"), "3 sensors, at 700 samples/s in all. 3 waiting requests")
    tab.click("Lock it")
    expect tab.has_text(css("main"), "Locked by tea")
    expect tab.texts(css("#approved h3")) == ["Aero map", "Bouncing"]
    expect tab.texts(css(".verdict .badge")) == ["Deferred", "Deferred", "Deferred"]
    expect tab.count(css(".request button")) == 0
    expect not tab.is_visible("Edit run") and not tab.is_visible("New request")
  })
}

test "a lock takes away the offer to approve what was ticked" with test_tabs {
  play(() => {
    team = Team()
    tab = team.tea.open_tab("/runs/{team.busy_run()}")
    tab.click("Try with others: Drag")
    tab.click("Lock the list")
    tab.click("Lock it")
    expect tab.has_text(css("main"), "Locked by tea") and tab.count(css(".batch-bar")) == 0
  })
}

test "only telemetry locks, and only the list that they saw" {
  play(() => {
    team = Team()
    fp1 = team.busy_run()
    call = team.locking(fp1)
    expect team.ann.send(call) fails e and e.kind is :forbidden
    _ = team.submit(team.ann, fp1, "Just in", [("Fuel flow", 1)])
    expect team.tea.send(call) fails e and e.code == "changed_elsewhere"
  })
}

test "every change to a locked run is refused" {
  play(() => {
    team = Team()
    fp1 = team.busy_run()
    team.tea.send(team.locking(fp1))
    (aero, stall) = (team.request(fp1, "Aero map").entry, team.request(fp1, "Stall").entry)
    replies = [
      team.ann.post_call(Server.requests.submit(fp1, stall.ask)),
      team.ann.post_call(Server.requests.revise(fp1, stall.id, Edit.of(stall.ask, stall.ask))),
      team.ann.post_call(Server.requests.withdraw(fp1, Seen.of(aero))),
      team.tea.post_call(team.approval(fp1, [stall.id])),
      team.tea.post_call(team.deferral(fp1, aero.id)),
      team.tea.post_call(team.declining(fp1, aero.id)),
      team.tea.post_call(team.swapping(fp1, ["Aero map"])),
      team.tea.post_call(team.ranking(fp1, "Stall", :high)),
      team.tea.post_call(Server.runs.update(fp1, Edit.of(monza("FP1"), monza("FP2")))),
      team.tea.post_call(Server.runs.delete(fp1, Seen.of(monza("FP1")))),
      team.tea.post_call(team.locking(fp1)),
    ]
    for reply in replies { expect reply.contains("list is locked") }
  })
}
