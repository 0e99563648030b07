// What's sent from the request form is what was written there, and nothing written there is lost.
import test_tabs { BrowserTab, css }
import server/scenarios
import ./main { play }
import ./requests { pick_sensor }
import ./sensors
import ./team { Team }

with scenarios, test_tabs

test "Enter after a misspelled sensor doesn't send the request without it" {
  play(() => {
    team = Team()
    fp1 = team.plan("FP1")
    tab = team.ann.open_tab("/runs/{fp1}/ask")
    tab.type("Title", "Cooling")
    pick_sensor(tab, "water")
    pick_sensor(tab, "break disc")
    expect team.desk(fp1).requests.is_empty()
    expect tab.value("Add a sensor") == "break disc"
  })
}

type Sending = by_button | by_enter_in_title | by_enter_in_search

fn send(tab: BrowserTab, how: Sending) {
  match how {
    :by_button => tab.click("Send to the desk")
    :by_enter_in_title => tab.press_in("Title", "enter")
    :by_enter_in_search => tab.press_in("Add a sensor", "enter")
  }
}

// This closes the list, where Enter would pick an option.
fn leave_in_search(tab: BrowserTab, search: Str) {
  tab.type("Add a sensor", search)
  tab.press_in("Add a sensor", "escape")
  expect tab.value("Add a sensor") == search
}

test "a request isn't sent while a sensor has been typed but not picked" {
  set_time_limit(2m)
  (how, is_revision) = (each(Sending.all), each(false, true))
  play(() => {
    team = Team()
    fp1 = team.busy_run()
    team.tea.send(Server.sensors.set_retired(team.sensor("Yaw rate").id, true))
    (tab, before) = (team.bo.open_tab("/runs/{fp1}"), team.desk(fp1).requests)
    tab.click(if is_revision { "Revise Drag" } else { "New request" })
    if not is_revision { pick_sensor(tab, "pitot") }
    tab.type("Title", "Cooling")

    // These are unknown, retired, picked already, and on offer.
    for search in ["break disc", "yaw", "pitot", "fuel"] {
      leave_in_search(tab, search)
      send(tab, how)
      expect team.desk(fp1).requests == before
      expect tab.is_visible("Choose a sensor from the list, or clear this.")
    }

    leave_in_search(tab, "")
    send(tab, how)
    expect tab.texts(css("#waiting h3")).has("Cooling")
  })
}

// ## Unsent work

test "a half-written request is still there after a look at the sensors" {
  play(() => {
    team = Team()
    tab = team.ann.open_tab("/runs/{team.plan("FP1")}/ask")
    tab.type("Title", "Cooling")
    pick_sensor(tab, "water")
    pick_sensor(tab, "fuel")
    tab.click(css("nav a", text: "Sensors"))
    tab.back()
    expect tab.texts(css(".need-fields strong")) == ["Water temperature", "Fuel flow"]
    expect tab.value("Title") == "Cooling"
  })
}
