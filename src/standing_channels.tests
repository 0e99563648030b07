// A run that lacks standing channels. Each scene starts with standing rates of 100 for oil
// pressure, 10 for water temperature and 50 for yaw rate.
import calls { Seen }
import test_tabs { BrowserTab, css }
import server/scenarios { wait }
import ./decisions
import ./desk { readouts }
import ./main { play }
import ./team { Team }
import ./runs

with scenarios, test_tabs

const oil_and_water = "Oil pressure at 100 Hz, Water temperature at 10 Hz"

// Returns the channels that it names, or "" if there's no warning.
fn warning(tab: BrowserTab) -> Text { tab.texts(css(".standing-warning p")).join("") }

// ## The warning

test "everyone sees which standing channels are missing, on either tab" {
  play(() => {
    team = Team.with_standing_rates()
    fp1 = team.run_with_two_approved()
    for person in [team.tea, team.ann] {
      tab = person.open_tab("/runs/{fp1}")
      expect tab.is_visible("2 standing channels are missing") and warning(tab) == oil_and_water
      tab.click("Logger list")
      expect warning(tab) == oil_and_water
    }
  })
}

test "a channel is missing until an approved request records it at its rate or faster" {
  rate = each(99, 100, 101)
  play(() => {
    team = Team.with_standing_rates()
    fp1 = team.run_with_two_approved()
    id = team.submit(team.ann, fp1, "Health", [("Oil pressure", rate), ("Water temperature", 10)])
    tab = team.bo.open_tab("/runs/{fp1}")
    expect warning(tab) == oil_and_water

    team.approve(fp1, [id])
    wait(15s)
    expect warning(tab) == if rate == 99 { "Oil pressure at 100 Hz" } else { "" }
    expect tab.is_visible("1 standing channel is missing") == (rate == 99)
    expect tab.is_visible(css(".standing-warning")) == (rate == 99)
  })
}

test "a run that has just been planned warns of them all, has no load, and can be deleted" {
  play(() => {
    team = Team.with_standing_rates()
    tab = team.tea.open_tab("/runs/{team.plan("FP1")}")
    expect warning(tab) == "Yaw rate at 50 Hz, {oil_and_water}" and readouts(tab)[0] == "0"
    tab.click("Delete run")
    tab.click("Delete")
    expect team.tea.send(Server.runs.list()).is_empty()
  })
}

test "the lock's dialog names what's missing and allows the lock, which ends the warning" {
  play(() => {
    team = Team.with_standing_rates()
    fp1 = team.run_with_two_approved()
    tab = team.tea.open_tab("/runs/{fp1}")
    tab.click("Lock the list")
    expect tab.has_text(css("dialog"), "2 standing channels are missing: {oil_and_water}.")
    tab.click("Lock it")
    expect team.desk(fp1).run.phase is :locked and not tab.is_visible(css(".standing-warning"))
  })
}

test "with no standing rates, neither the desk nor the lock's dialog warns" {
  play(() => {
    team = Team()
    tab = team.tea.open_tab("/runs/{team.plan("FP1")}")
    tab.click("Lock the list")
    expect tab.is_visible("Lock it") and not tab.screen().contains("standing")
  })
}
