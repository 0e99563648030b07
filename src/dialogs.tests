// A dialog that asks before a decision says what's true of the desk, for as long as it's open.
import calls { Seen }
import test_tabs { BrowserTab, css }
import server/scenarios { wait }
import ./decisions
import ./main { play }
import ./team { Team }

with scenarios, test_tabs

fn lines(tab: BrowserTab) -> List<Text> { tab.texts(css("dialog p")) }

test "the lock's dialog follows a standing rate on a line of its own, which doesn't stop the lock" {
  play(() => {
    team = Team()
    fp1 = team.run_with_stall()
    tab = team.tea.open_tab("/runs/{fp1}")
    tab.resize(each(1_280, 390), 800)
    tab.click("Lock the list")
    usual = lines(tab)
    expect usual.size == 1 and not tab.has_text(css("dialog"), "missing")

    for rate in [50, none, 50] {
      team.set_standing_rate("Fuel flow", rate)
      wait(15s)
      expect lines(tab)
        == if rate is none {
          usual
        } else {
          usual + ["1 standing channel is missing: Fuel flow at 50 Hz."]
        }
    }

    boxes = tab.bounding_boxes(css("dialog p"))
    expect boxes[1].y >= boxes[0].y + boxes[0].height
    expect not tab.overflows_horizontally(css("dialog"))
    tab.click("Lock it")
    expect team.desk(fp1).run.phase is :locked and team.desk(fp1).run.load == 700
  })
}

test "the lock's dialog counts a new request, which still stops the lock once" {
  play(() => {
    team = Team()
    fp1 = team.run_with_stall()
    tab = team.tea.open_tab("/runs/{fp1}")
    tab.click("Lock the list")
    expect tab.has_text(css("dialog"), " 1 waiting request will be deferred.")
    _ = team.submit(team.bo, fp1, "Drag", [("Pitot airspeed", 150)])
    wait(15s)
    expect tab.has_text(css("dialog"), " 2 waiting requests will be deferred.")

    tab.click("Lock it")
    expect team.desk(fp1).run.phase is :open and tab.has_text(css("body"), "has changed since")
    tab.click("Lock the list")
    tab.click("Lock it")
    expect team.desk(fp1).run.phase is :locked
  })
}

test "the withdrawal's dialog follows the saving, which doesn't stop the withdrawal" {
  play(() => {
    team = Team()
    fp1 = team.run_with_stall()
    same = team.submit(team.ann, fp1, "Same", [("Front ride height", 400), ("Yaw rate", 100)])
    tab = team.bo.open_tab("/runs/{fp1}")
    tab.click("Withdraw Bouncing")
    expect tab.has_text(css("dialog"), "That frees 400 samples/s")
    team.approve(fp1, [same])
    wait(15s)
    expect tab.has_text(css("dialog"), "That frees 0 samples/s")
    team.tea.send(Server.decisions.defer(fp1, Seen.of(team.entry(fp1, same)), ""))
    wait(15s)
    expect tab.has_text(css("dialog"), "That frees 400 samples/s")

    tab.click(css("dialog button", text: "Withdraw"))
    expect team.titles(fp1, :withdrawn) == ["Bouncing"] and team.desk(fp1).run.load == 300
  })
}
