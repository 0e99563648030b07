// Nothing is decided on the strength of something that has changed since it was read.
import calls { Edit }
import test_tabs { css }
import server/scenarios { wait }
import ./account { signed_in }
import ./main { play }
import ./runs
import ./team { Team, monza }

with scenarios, test_tabs

test "a request that has just been revised isn't declined for what it used to ask" {
  play(() => {
    team = Team()
    fp1 = team.busy_run()
    (tab, kerbs) = (team.tea.open_tab("/runs/{fp1}"), copy team.desk(fp1).requests[4].entry.id)
    _ = team.bo.send(team.revision(fp1, kerbs, [("Front ride height", 400)]))
    wait(15s)
    tab.click("Decline Kerbs")
    tab.type("Reason", "There's no room for 650 Hz.")
    tab.click("Decline it")
    expect team.entry(fp1, kerbs).status is :waiting
    expect tab.has_text(css("dialog"), "has changed since")
  })
}

test "a lock doesn't defer what's waiting just after room has been made for it" {
  play(() => {
    team = Team()
    fp1 = team.busy_run()
    tab = team.tea.open_tab("/runs/{fp1}")
    tab.click("Lock the list")
    _ = signed_in("admin").send(Server.runs.update(fp1, Edit.of(monza("FP1"), monza("FP1", 5_000))))
    tab.click("Lock it")
    expect team.desk(fp1).run.waiting_count == 3
    expect tab.has_text(css("body"), "has changed since")
  })
}
