// Nothing is decided on the strength of something that has changed since it was read.
import calls { Edit }
import test_tabs { BrowserTab, css }
import server/scenarios
import ../share/run_details { RunDetails }
import ./helpers/accounts { signed_in }
import ./helpers/page { decline }
import ./helpers/team { Team, monza }
import ./helpers/waiting { let_pages_catch_up }
import ./main { play }
import ./runs

with scenarios, test_tabs

test "a request that has just been revised isn't declined for what it used to ask" {
  play(() => {
    team = Team()
    fp1 = team.busy_run()
    (tab, kerbs) = (team.tea.open_tab("/runs/{fp1}"), team.id_of(fp1, "Kerbs"))
    _ = team.bo.send(team.revision(fp1, kerbs, [("Front ride height", 400)]))
    let_pages_catch_up()
    decline(tab, "Kerbs", "There's no room for 650 Hz.")
    expect team.entry(fp1, kerbs).status is :waiting
    expect tab.has_text(css("dialog"), "has changed since")
  })
}

test "a lock doesn't defer what's waiting just after room has been made for it" {
  play(() => {
    team = Team()
    fp1 = team.busy_run()
    tab = team.tea.open_tab("/runs/{fp1}")
    tab.click("Lock the list")
    _ = signed_in("admin").send(Server.runs.update(fp1, Edit.of(monza("FP1"), monza("FP1", 5_000))))
    tab.click("Lock it")
    expect team.desk(fp1).run.waiting_count == 3
    expect tab.has_text(css("body"), "has changed since")
  })
}

test "an author who is revising a request is told that it has been declined, and why" {
  play(() => {
    team = Team()
    fp1 = team.busy_run()
    (tab, drag) = (team.bo.open_tab("/runs/{fp1}"), team.id_of(fp1, "Drag"))
    tab.click("Revise Drag")
    team.decline(fp1, drag, "The pitot is cracked.")
    let_pages_catch_up()
    expect tab.has_text(css("main"), "The pitot is cracked.")
  })
}

test "the revision form shows whatever a revision would undo, as the desk does" {
  (outcome, is_form_open) =
    (each("Deferred Later.", "Declined No.", "Withdrawn"), each(false, true))
  play(() => {
    team = Team()
    fp1 = team.busy_run()
    (tab, drag) = (team.bo.open_tab("/runs/{fp1}"), team.id_of(fp1, "Drag"))
    if is_form_open { tab.click("Revise Drag") }
    expect tab.texts(css(".verdict")) == []
    match outcome {
      "Deferred Later." => team.defer(fp1, drag, "Later.")
      "Declined No." => team.decline(fp1, drag, "No.")
      else => team.bo.send(team.withdrawal(fp1, drag))
    }

    let_pages_catch_up()
    if not is_form_open { tab.click("Revise Drag") }
    expect tab.texts(css(".verdict")) == [outcome]
  })
}

// ## Every decision, and every moment

table Decision | button: Str     | confirmation: Str {
  approve      | "Approve Drag"  | ""
  defer        | "Defer Drag"    | "Defer it"
  decline      | "Decline Drag"  | "Decline it"
  withdraw     | "Withdraw Drag" | "Withdraw"
  lock         | "Lock the list" | "Lock it"
  delete_run   | "Delete run"    | "Delete"
}

type Change = revision | new_priority | edit_of_run(RunDetails)

const cases: List<(Decision, Change)> = [
  (:approve, :revision),
  (:defer, :revision),
  (:decline, :revision),
  (:withdraw, :revision),
  (:lock, :revision),
  (:defer, :new_priority),
  (:lock, :new_priority),
  (:lock, :edit_of_run(monza("FP2"))),
  (:lock, :edit_of_run(monza("FP1", capacity: 5_000))),
  (:lock, :edit_of_run(monza("FP1", day: "2027-03-06"))),
  (:delete_run, :edit_of_run(monza("FP2"))),
]

fn open_dialog(tab: BrowserTab, decision: Decision) {
  if decision is :approve or tab.count(css("dialog")) > 0 { return }
  tab.click(decision.button)
  if decision is :decline { tab.type("Reason", "No.") }
}

fn decide(tab: BrowserTab, decision: Decision) {
  if decision is :approve { return tab.click(decision.button) }
  open_dialog(tab, decision)
  tab.click(css("dialog button", text: decision.confirmation))
}

test "each decision is stopped once by a change to what it's about, whenever that comes" {
  set_time_limit(2m)
  ((decision, change), is_dialog_open) = (each(cases), each(false, true))
  has_reached_page = each(false, true)
  play(() => {
    team = Team()
    fp1 = team.plan("FP1")
    if decision is not :delete_run { _ = team.submit(team.tea, fp1, "Drag", [("Yaw rate", 100)]) }
    tab = team.tea.open_tab("/runs/{fp1}")
    if is_dialog_open { open_dialog(tab, decision) }
    match change {
      :revision => {
        _ = team.tea.send(team.revision(fp1, team.id_of(fp1, "Drag"), [("Yaw rate", 200)]))
      }
      :new_priority => team.rank(fp1, "Drag", :high)
      :edit_of_run(details) => {
        _ = team.tea.send(Server.runs.update(fp1, Edit.of(monza("FP1"), details)))
      }
    }

    if has_reached_page { let_pages_catch_up() }
    before = team.tea.send(Server.runs.list())
    decide(tab, decision)
    expect team.tea.send(Server.runs.list()) == before
    expect tab.has_text(css("body"), "has changed since")

    let_pages_catch_up()
    decide(tab, decision)
    expect team.tea.send(Server.runs.list()) != before
  })
}
