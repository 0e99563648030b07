// Whoever picks up a laptop after its session has ended sees nothing of the team's work.
import test_tabs { BrowserTab, css }
import server/scenarios { wait }
import ./account { sign_in_by_form, signed_in }
import ./main { play }
import ./people { id_of }
import ./requests { pick_sensor }
import ./team { Team }

with scenarios, test_tabs

fn set_disabled(name: Str, is_disabled: Bool) {
  admin = signed_in("admin")
  admin.send(Server.people.set_disabled(id_of(admin, name), is_disabled))
}

// Asking for a size puts the test in Chromium, where the style sheet decides what shows.
fn end_session(tab: BrowserTab, name: Str) {
  set_disabled(name, true)
  wait(15s)
  expect tab.bounding_box(css("p", text: "Your session has ended.")).height > 0.0
}

fn shows(tab: BrowserTab, words: Str) -> Bool { tab.screen().contains(words) }

test "a refusal that names a request goes out of view with the session, and one to sign in shows" {
  set_time_limit(2m)
  play(() => {
    team = Team()
    fp1 = team.run_with_two_waiting()
    team.set_retired("Yaw rate", true)
    tab = team.tea.open_tab("/runs/{fp1}")
    tab.click("Lock the list")
    tab.click("Lock it")
    expect shows(tab, "In “Bouncing”, Yaw rate is no longer on the car.")

    end_session(tab, "tea")
    expect not shows(tab, "Bouncing") and not shows(tab, "Yaw rate")
    expect tab.is_visible("Please sign in.")
    sign_in_by_form(tab, "tea", "a-password")
    expect tab.is_visible("That account has been disabled.") and not shows(tab, "Bouncing")
  })
}

test "the notice of an overtaken question goes out of view with the session" {
  set_time_limit(2m)
  play(() => {
    team = Team()
    fp1 = team.run_with_two_waiting()
    tab = team.ann.open_tab("/runs/{fp1}")
    tab.click("Withdraw Stall")
    team.approve(fp1, [team.id_of(fp1, "Stall")])
    wait(15s)
    expect shows(tab, "This page changed before you could answer “Withdraw “Stall”?”")

    end_session(tab, "ann")
    expect not shows(tab, "Stall")
  })
}

test "a half-written request is hidden until its author signs in again" {
  set_time_limit(2m)
  play(() => {
    team = Team()
    tab = team.bo.open_tab("/runs/{team.run_with_two_waiting()}/ask")
    tab.type("Title", "Cooling")
    pick_sensor(tab, "fuel")
    end_session(tab, "bo")
    expect not shows(tab, "Cooling") and not shows(tab, "Fuel flow")

    set_disabled("bo", false)
    sign_in_by_form(tab, "bo", "a-password")
    expect tab.value("Title") == "Cooling"
    expect tab.texts(css(".need-fields strong")) == ["Fuel flow"]
  })
}
