// What "Approve together" approves, when the ticked requests don't stand still.
import test_tabs { css }
import server/scenarios
import ./main { play }
import ./team { Team }

with scenarios, test_tabs

test "a request that was ticked and then declined isn't approved with the rest" {
  play(() => {
    team = Team()
    tab = team.tea.open_tab("/runs/{team.busy_run()}")
    tab.click("Try with others: Drag")
    tab.click("Try with others: Stall")
    tab.click("Decline Drag")
    tab.type("Reason", "We have that from Imola.")
    tab.click("Decline it")
    tab.click("Approve together")
    expect tab.texts(css("#approved h3")) == ["Aero map", "Bouncing", "Stall"]
    expect tab.texts(css(".verdict")) == ["Declined We have that from Imola."]
  })
}
