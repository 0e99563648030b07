// What's sent from the request form is what was written there, and nothing written there is lost.
import test_tabs { BrowserTab, css }
import server/scenarios
import ./main { play }
import ./requests { pick_sensor }
import ./team { Team }

with scenarios, test_tabs

test "Enter after a misspelled sensor doesn't send the request without it" {
  play(() => {
    team = Team()
    fp1 = team.plan("FP1")
    tab = team.ann.open_tab("/runs/{fp1}/ask")
    tab.type("Title", "Cooling")
    pick_sensor(tab, "water")
    pick_sensor(tab, "break disc")
    expect team.desk(fp1).requests.is_empty()
    expect tab.value("Add a sensor") == "break disc"
  })
}
