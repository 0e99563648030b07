// Nothing looks busy unless it is. A test can't read a color, but it can read what sets it: once
// any press has waited, the page dims a button that has `aria-busy`, even if that's "false".
import test_tabs { BrowserTab, css }
import server/scenarios { wait }
import ./helpers/page { defer, readouts }
import ./helpers/team { Team }
import ./helpers/waiting { let_pages_catch_up }
import ./main { play }

with scenarios, test_tabs

fn dimmed(tab: BrowserTab) -> List<Text> { tab.texts(css("button[aria-busy], [aria-busy=true]")) }

test "the button that suggests a list looks busy only while a suggestion is on its way" {
  play(() => {
    team = Team()
    fp1 = team.run_with_stall()
    tab = team.tea.open_tab("/runs/{fp1}")
    tab.click("Approve Stall")
    expect dimmed(tab) == []

    team.set_standing_rate("Fuel flow", 50)
    let_pages_catch_up()
    tab.click("Add the standing channels")
    expect tab.has_text(css("body"), "There's no room.") and dimmed(tab) == []
    defer(tab, "Stall")
    tab.click("Add the standing channels")
    expect readouts(tab)[0] == "750" and dimmed(tab) == []

    tab.set_network(:late_reply(3s), only: "suggestions")
    tab.click("Suggest a list")
    expect dimmed(tab) == ["Suggest a list"]
    expect tab.attribute("Suggest a list", "aria-busy") == "true"
    wait(4s)  // The late reply has come by then.
    expect tab.is_visible("There's nothing to change.") and dimmed(tab) == []
  })
}

test "no screen has anything that looks busy while it's at rest" {
  set_time_limit(2m)
  play(() => {
    team = Team.with_standing_rates()
    fp1 = team.run_with_stall()
    mine = team.submit(team.tea, fp1, "Mine", [("Yaw rate", 100)])
    tab = team.tea.open_tab("/account")
    for address in ["/", "/sensors", "/people", "/account"] {
      tab.visit(address)
      expect (address, dimmed(tab)) == (address, [])
    }

    for part in ["", "?tab=logger", "/ask", "/revise/{mine}"] {
      tab.visit("/runs/{fp1}{part}")
      expect (part, dimmed(tab)) == (part, [])
    }
  })
}
