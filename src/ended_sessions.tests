// Whoever picks up a laptop after its session has ended sees nothing of the team's work.
import calls { Edit }
import test_tabs { BrowserTab, css }
import server/scenarios { anonymous, becomes_true, wait }
import ./helpers/accounts { id_of, sign_in_by_form, signed_in }
import ./helpers/page { pick_sensor, start_declining }
import ./helpers/team { Team, monza }
import ./helpers/waiting { let_pages_catch_up }
import ./main { play }
import ./people
import ./runs

with scenarios, test_tabs

fn set_disabled(name: Str, is_disabled: Bool) {
  admin = signed_in("admin")
  admin.send(Server.people.set_disabled(id_of(admin, name), is_disabled))
}

// Asking for a size puts the test in Chromium, where the style sheet decides what shows.
fn end_session(tab: BrowserTab, name: Str) {
  set_disabled(name, true)
  let_pages_catch_up()
  expect tab.bounding_box(css("p", text: "Your session has ended.")).height > 0.0
}

fn shows(tab: BrowserTab, words: Str) -> Bool { tab.screen().contains(words) }

test "a refusal that names a request goes out of view with the session, and one to sign in shows" {
  set_time_limit(2m)
  play(() => {
    team = Team()
    fp1 = team.run_with_two_waiting()
    team.set_retired("Yaw rate", true)
    tab = team.tea.open_tab("/runs/{fp1}")
    tab.click("Lock the list")
    tab.click("Lock it")
    expect shows(tab, "In “Bouncing”, Yaw rate is no longer on the car.")

    end_session(tab, "tea")
    expect not shows(tab, "Bouncing") and not shows(tab, "Yaw rate")
    expect tab.is_visible("Please sign in.")
    sign_in_by_form(tab, "tea", "a-password")
    expect tab.is_visible("That account has been disabled.") and not shows(tab, "Bouncing")
  })
}

test "the notice of an overtaken question goes out of view with the session" {
  set_time_limit(2m)
  play(() => {
    team = Team()
    fp1 = team.run_with_two_waiting()
    tab = team.ann.open_tab("/runs/{fp1}")
    tab.click("Withdraw Stall")
    team.approve(fp1, [team.id_of(fp1, "Stall")])
    let_pages_catch_up()
    expect shows(tab, "This page changed before you could answer “Withdraw “Stall”?”")

    end_session(tab, "ann")
    expect not shows(tab, "Stall")
  })
}

test "a half-written request is hidden until its author signs in again" {
  set_time_limit(2m)
  play(() => {
    team = Team()
    tab = team.bo.open_tab("/runs/{team.run_with_two_waiting()}/ask")
    tab.type("Title", "Cooling")
    pick_sensor(tab, "fuel")
    end_session(tab, "bo")
    expect not shows(tab, "Cooling") and not shows(tab, "Fuel flow")

    set_disabled("bo", false)
    sign_in_by_form(tab, "bo", "a-password")
    expect tab.value("Title") == "Cooling"
    expect tab.texts(css(".need-fields strong")) == ["Fuel flow"]
  })
}

test "a slow sign-in says so, and then brings back the warning of a doubtful save" {
  set_time_limit(2m)
  play(() => {
    team = Team()
    tab = team.tea.open_tab("/runs/{team.run_with_two_waiting()}")
    start_declining(tab, "Stall", "We have that from Imola.")
    tab.set_network(:lost_reply(1))
    tab.click("Decline it")
    end_session(tab, "tea")

    set_disabled("tea", false)
    tab.set_network(:late_request(10s), only: "sign_in")
    sign_in_by_form(tab, "tea", "a-password")
    expect becomes_true(8s, () => shows(tab, "Waiting for the server."))
    expect becomes_true(30s, () => shows(tab, "This may or may not have been saved."))
  })
}

// ## Whatever was left on the screen

type Leftover =
  | refusal
  | late_refusal
  | toast
  | late_toast
  | quoted_typing
  | refused_form
  | question_about_a_change
  | late_press
  | lost_reply
  | open_dialog
  | open_menu
  | open_picker
  | tooltip

// Tea is at the desk of a run where Yaw rate is retired, and her own "Cooling" is approved.
fn leave(tab: BrowserTab, leftover: Leftover, team: Team, run_id: Str) {
  match leftover {
    :refusal | :late_refusal => {
      if leftover is :late_refusal { tab.set_network(:late_reply(1500ms)) }
      tab.click("Lock the list")
      tab.click("Lock it")
    }
    :toast => {
      tab.click("Withdraw Cooling")
      signed_in("admin").send(team.swapping(run_id, ["Cooling"]))
      expect becomes_true(15s, () => shows(tab, "“Withdraw “Cooling”?”"))
    }
    :late_toast => {
      tab.set_network(:late_reply(1500ms))
      tab.click("Ask again for Cooling")
      tab.click("Monza · FP2 · Mar 5, 2027")
    }
    :quoted_typing => {
      start_declining(tab, "Stall", "We have that from Imola.")
      team.ann.send(team.withdrawal(run_id, team.id_of(run_id, "Stall")))
      expect becomes_true(15s, () => tab.texts(css("#notices")).any(it => it.contains("Imola")))
    }
    :refused_form => {
      tab.click("New request")
      tab.type("Title", "Thirst")
      pick_sensor(tab, "fuel")
      team.set_retired("Fuel flow", true)
      tab.click("Send to the desk")
      expect shows(tab, "Fuel flow is no longer on the car")
    }
    :question_about_a_change => {
      tab.click("Edit run")
      tab.type("Name", "Warm-up")
      _ = team.tea.send(Server.runs.update(run_id, Edit.of(monza("FP1"), monza("Qualifying"))))
      tab.click("Save")
      expect shows(tab, "Keep mine")
    }
    :late_press | :lost_reply => {
      start_declining(tab, "Stall", "We have that from Imola.")
      tab.set_network(if leftover is :late_press { :late_request(1s) } else { :lost_reply(1) })
      tab.click("Decline it")
    }
    :open_dialog => tab.click("Withdraw Cooling")
    :open_menu => tab.click("Ask again for Cooling")
    :open_picker => {
      tab.click("New request")
      tab.type("Add a sensor", "ride")
    }
    :tooltip => {
      tab.hover(css("#waiting .request:first-child .effect[data-tip]"))
      expect becomes_true(2s, () => shows(tab, "“Aero map” has it at 200 Hz"))
    }
  }
}

// This lists what may show, so that a notice that's added later can't slip by.
fn check_only_signing_in_shows(tab: BrowserTab) {
  var rest = tab.texts(css("body")).join(" ")
  for allowed in [
    "Welcome Email Password Sign in Forgot your password?",
    "Your session has ended. Continue as a visitor",
    "That account has been disabled.",
    "Please sign in.",
  ] {
    rest = rest.replace(allowed, "")
  }

  expect rest.trim() == "" and tab.title() == "Sign in again"
}

test "whatever was on the screen or on its way, an ended session shows only the sign-in" {
  set_time_limit(2m)
  leftover = each(Leftover.all)
  play(() => {
    team = Team()
    (fp1, _) = (team.run_with_stall(), team.plan("FP2"))
    team.approve(fp1, [team.submit(team.tea, fp1, "Cooling", [("Pitot airspeed", 50)])])
    team.set_retired("Yaw rate", true)
    tab = team.tea.open_tab("/runs/{fp1}")
    leave(tab, leftover, team, fp1)

    set_disabled("tea", true)
    expect becomes_true(30s, () => tab.is_visible("Your session has ended."))
    expect tab.bounding_box(css(".sign-in-again")).height > 0.0
    for _ in 0..4 {
      check_only_signing_in_shows(tab)
      wait(3s)
    }

    // A browser closes even a dialog that refuses to, at the second Escape.
    for _ in 0..3 {
      tab.press("escape")
      check_only_signing_in_shows(tab)
    }

    sign_in_by_form(tab, "tea", "a-password")
    expect tab.is_visible("That account has been disabled.")
    check_only_signing_in_shows(tab)

    tab.click("Continue as a visitor")
    expect tab.texts(css("body")) == anonymous().open_tab("/").texts(css("body"))
  })
}
