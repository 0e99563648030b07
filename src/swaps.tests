// Taking requests off and putting others on, in one step. The figures are from `Team.busy_run`.
import test_tabs { BrowserTab, css }
import server/scenarios { wait }
import ./helpers/accounts { signed_in }
import ./helpers/page { bar, readouts }
import ./helpers/team { Team }
import ./helpers/waiting { let_pages_catch_up, let_the_page_retry }
import ./main { play }

with scenarios

test "a swap only has to fit once it's done, and defers what comes off" {
  play(() => {
    team = Team()
    fp1 = team.busy_run()
    (before, swap) = (team.desk(fp1), team.swapping(fp1, ["Kerbs", "Bouncing"]))
    expect team.ann.send(swap) fails e and e.kind is :forbidden
    expect team.tea.send(team.swapping(fp1, ["Bouncing", "Stall", "Kerbs"])) fails e
      and e.message == "There's no room. The load would be 1,150 samples/s, which is 150 too many."
    expect team.desk(fp1) == before

    team.tea.send(swap)
    expect team.desk(fp1).requests.map(it => "{it.entry.status.label}: {it.note}") == [
      "Approved: ",
      "Deferred: It was taken off to make room.",
      "Waiting: ",
      "Waiting: ",
      "Approved: ",
    ]
    expect team.desk(fp1).run.load == 950
  })
}

test "a swap needn't put anything on, and can bring back what another took off" {
  play(() => {
    team = Team()
    fp1 = team.busy_run()
    before = team.desk(fp1)
    team.tea.send(team.swapping(fp1, ["Aero map", "Bouncing"]))
    expect team.desk(fp1).run.load == 0 and team.titles(fp1, :deferred) == ["Aero map", "Bouncing"]
    team.tea.send(team.swapping(fp1, ["Aero map", "Bouncing"]))
    expect team.desk(fp1) == before
  })
}

test "a swap names at least one request, each once, and none that's withdrawn" {
  play(() => {
    team = Team()
    fp1 = team.busy_run()
    team.bo.send(team.withdrawal(fp1, team.id_of(fp1, "Drag")))
    before = team.desk(fp1)
    choices: List<List<Str>> = [[], ["Bouncing", "Bouncing"], ["Bouncing", "Drag"]]
    for titles in choices {
      expect team.tea.send(team.swapping(fp1, titles)) fails e and e.kind is :invalid
    }

    expect team.desk(fp1) == before
  })
}

test "what the car can't measure can come off, but can't go on" {
  play(() => {
    team = Team()
    fp1 = team.busy_run()
    for name in ["Yaw rate", "Floor pressure"] { team.set_retired(name, true) }
    expect team.tea.send(team.swapping(fp1, ["Bouncing", "Kerbs"])) fails e
      and e.message
        == "That swap can't be applied. In “Kerbs”, Floor pressure is no longer on the car."
    expect team.titles(fp1, :approved) == ["Aero map", "Bouncing"]
    team.tea.send(team.swapping(fp1, ["Bouncing", "Drag"]))
    expect team.titles(fp1, :approved) == ["Aero map", "Drag"]
  })
}

test "a tick to put a request on doesn't take it off, once someone else has approved it" {
  play(() => {
    team = Team()
    fp1 = team.busy_run()
    swap = team.swapping(fp1, ["Bouncing", "Drag"])
    team.approve(fp1, [team.id_of(fp1, "Drag")])
    expect team.tea.send(swap) fails e and e.message == "“Drag” has already been approved."
  })
}

test "a swap is saved whole or not at all, and once, even if the server crashes" {
  set_time_limit(2m)
  play(() => {
    team = Team()
    fp1 = team.busy_run()
    swap = team.swapping(fp1, ["Bouncing", "Kerbs"])
    same_call = team.tea.with_header("idempotency-key", "k1")
    _ = simulate(() => same_call.post_call(swap))
    expect team.desk(fp1).run.load is 700 | 950
    same_call.send(swap)
    expect team.titles(fp1, :approved) == ["Aero map", "Kerbs"]
  })
}

// ## On the page

fn tick_bouncing_and_kerbs(tab: BrowserTab) {
  tab.click("Try taking off: Bouncing")
  tab.click("Try with others: Kerbs")
}

test "anyone can try a swap, whose savings and costs don't add up, and telemetry applies it"
    with test_tabs {
  play(() => {
    team = Team()
    fp1 = team.busy_run()
    (ann, tea) = (team.ann.open_tab("/runs/{fp1}"), team.tea.open_tab("/runs/{fp1}"))
    for tab in [ann, tea] {
      expect tab.texts(css(".request:last-child .price strong")) == ["+350", "400"]
      tick_bouncing_and_kerbs(tab)
      expect bar(tab) == [
        "1 would come off, and 1 would go on",
        "Coming off: “Bouncing”",
        "The load would be 950 samples/s.",
        "That fits, and leaves 50 free.",
      ]
    }

    expect ann.texts(css(".batch-bar button")) == ["Untick all"]
    tea.click("Try with others: Stall")
    expect bar(tea)[2..]
      == ["The load would be 1,150 samples/s.", "That's 150 more than there's room for."]
    expect tea.is_disabled("Apply the swap")

    tea.click("Try with others: Stall")
    tea.set_network(each(:ok, :lost_reply(1)))
    tea.click("Apply the swap")
    let_the_page_retry()
    expect tea.texts(css("#left-out :is(h3, .verdict)"))
      == ["Bouncing", "Deferred It was taken off to make room."]
    expect bar(tea) == [] and bar(ann) == [] and readouts(ann)[0] == "950"
    tea.click("Logger list")
    expect tea.texts(css("td:first-child, td strong"))
      == ["Front ride height", "650", "Pitot airspeed", "200", "Floor pressure", "100"]
  })
}

test "the bar names all that would come off, even if nothing goes on" with test_tabs {
  play(() => {
    team = Team()
    tab = team.tea.open_tab("/runs/{team.busy_run()}")
    team.set_retired("Yaw rate", true)
    let_pages_catch_up()
    tab.click("Try taking off: Bouncing")
    tab.click("Try taking off: Aero map")
    expect bar(tab) == [
      "2 would come off, and 0 would go on",
      "Coming off: “Aero map”, “Bouncing”",
      "The load would be 0 samples/s.",
      "That fits, and leaves 1,000 free.",
    ]
    tab.click("Apply the swap")
    expect readouts(tab)[0] == "0"
  })
}

type Rival = revise_kerbs | rank_bouncing | approve_stall | approve_drag

test "a swap is judged on the run as it stands when it reaches the server" with test_tabs {
  rival = each(Rival.all)
  play(() => {
    (team, admin) = (Team(), signed_in("admin"))
    fp1 = team.busy_run()
    tab = team.tea.open_tab("/runs/{fp1}")
    tick_bouncing_and_kerbs(tab)
    tab.set_network(:late_request(5s))
    tab.click("Apply the swap")
    match rival {
      :revise_kerbs =>
        _ = team.bo.send(team.revision(fp1, team.id_of(fp1, "Kerbs"), [("Floor pressure", 100)]))
      :rank_bouncing => admin.send(team.ranking(fp1, "Bouncing", :high))
      :approve_stall => admin.send(team.approval(fp1, [team.id_of(fp1, "Stall")]))
      :approve_drag => admin.send(team.approval(fp1, [team.id_of(fp1, "Drag")]))
    }

    wait(6s)  // The late swap has reached the server by then.
    if rival is :approve_drag {
      expect team.titles(fp1, :approved) == ["Aero map", "Drag", "Kerbs"]
      expect team.desk(fp1).run.load == 950
    } else {
      expect team.titles(fp1, :approved).has("Bouncing") and team.titles(fp1, :waiting).has("Kerbs")
      refusal = if rival is :approve_stall { "150 too many" } else { "has changed since" }
      expect tab.has_text(css("body"), refusal)
    }
  })
}

test "if a swap loses one of its ticks, what's left isn't applied unread" with test_tabs {
  play(() => {
    team = Team()
    fp1 = team.busy_run()
    tab = team.tea.open_tab("/runs/{fp1}")
    tab.click("Try taking off: Bouncing")
    tab.click("Try with others: Drag")
    (ranked, load) = each(("Bouncing", 700), ("Drag", 300))
    signed_in("admin").send(team.ranking(fp1, ranked, :high))
    let_pages_catch_up()
    expect bar(tab).has("The load would be {load} samples/s.")
    tab.click(css(".batch-bar .primary"))
    expect tab.has_text(css("body"), "has changed since")
    expect team.titles(fp1, :approved) == ["Aero map", "Bouncing"]
  })
}
