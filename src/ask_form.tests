// The request form. What's sent is what was written there, it's priced as it's typed, and nothing
// written there is lost.
import calls { Edit }
import test_tabs { BrowserTab, TabStorageArea, css }
import server/scenarios { wait }
import ../share/ask { Ask }
import ./helpers/page { no_rate, panel_words, pick_sensor }
import ./helpers/team { Team, monza }
import ./helpers/waiting { let_pages_catch_up, let_the_page_retry }
import ./main { play }
import ./runs

with scenarios, test_tabs

test "the form explains a mistake, and keeps what was typed" {
  play(() => {
    team = Team()
    tab = team.ann.open_tab("/runs/{team.plan("FP1")}/ask")
    tab.type("Title", "Cooling")
    tab.click("Send to the desk")
    expect tab.has_text(css("form"), "Choose from 1 to 40 sensors, each once.")
    pick_sensor(tab, "water")
    tab.type("Rate of Water temperature", "11")
    expect tab.is_visible("too fast for it")
    tab.click("Send to the desk")
    expect tab.is_visible("Water temperature can't be sampled faster than 10 Hz.")
    expect tab.value("Title") == "Cooling"
  })
}

test "there's no form for revising someone else's request, or one that doesn't exist" {
  play(() => {
    team = Team()
    fp1 = team.run_with_stall()
    stall = team.id_of(fp1, "Stall")
    for (person, id) in [(team.bo, stall), (team.tea, stall), (team.ann, "nothing")] {
      tab = person.open_tab("/runs/{fp1}/revise/{id}")
      expect tab.is_visible("You have no such request on this run.") and tab.count(css("form")) == 0
    }
  })
}

test "a 31st request is said to fit, and is then refused with the reason" {
  play(() => {
    team = Team()
    fp1 = team.run_with_stall()
    for i in 0..28 {
      _ = team.submit(team.ann, fp1, "Request {i}", [("Yaw rate", 1)])
    }

    tab = team.ann.open_tab("/runs/{fp1}/ask")
    tab.type("Title", "Cooling")
    pick_sensor(tab, "fuel")
    expect tab.value("Rate of Fuel flow") == "100"
    expect panel_words(tab) == "That fits, and leaves 200 free."
    tab.click("Send to the desk")
    expect tab.is_visible("You already have 30 requests on this run. Revise one of those instead.")
    expect tab.value("Title") == "Cooling"
  })
}

test "Enter after a misspelled sensor doesn't send the request without it" {
  play(() => {
    team = Team()
    fp1 = team.plan("FP1")
    tab = team.ann.open_tab("/runs/{fp1}/ask")
    tab.type("Title", "Cooling")
    pick_sensor(tab, "water")
    pick_sensor(tab, "break disc")
    expect team.desk(fp1).requests.is_empty()
    expect tab.value("Add a sensor") == "break disc"
  })
}

type Sending = by_button | by_enter_in_title | by_enter_in_search

fn send(tab: BrowserTab, how: Sending) {
  match how {
    :by_button => tab.click("Send to the desk")
    :by_enter_in_title => tab.press_in("Title", "enter")
    :by_enter_in_search => tab.press_in("Add a sensor", "enter")
  }
}

// This closes the list, where Enter would pick an option.
fn leave_in_search(tab: BrowserTab, search: Str) {
  tab.type("Add a sensor", search)
  tab.press_in("Add a sensor", "escape")
  expect tab.value("Add a sensor") == search
}

test "a request isn't sent while a sensor has been typed but not picked" {
  set_time_limit(2m)
  (how, is_revision) = (each(Sending.all), each(false, true))
  play(() => {
    team = Team()
    fp1 = team.busy_run()
    team.set_retired("Yaw rate", true)
    (tab, before) = (team.bo.open_tab("/runs/{fp1}"), team.desk(fp1).requests)
    tab.click(if is_revision { "Revise Drag" } else { "New request" })
    if not is_revision { pick_sensor(tab, "pitot") }
    tab.type("Title", "Cooling")

    // These are unknown, retired, picked already, and on offer.
    for search in ["break disc", "yaw", "pitot", "fuel"] {
      leave_in_search(tab, search)
      send(tab, how)
      expect team.desk(fp1).requests == before
      expect tab.is_visible("Choose a sensor from the list, or clear this.")
    }

    leave_in_search(tab, "")
    send(tab, how)
    expect tab.texts(css("#waiting h3")).has("Cooling")
  })
}

// ## The quote

test "the form prices a request as it's typed, and sends it once" {
  play(() => {
    team = Team()
    tab = team.ann.open_tab("/runs/{team.busy_run()}")
    tab.click("New request")
    tab.type("Title", "Cooling")
    pick_sensor(tab, "pitot")
    expect tab.value("Rate of Pitot airspeed") == "200"
    expect tab.texts(css(".quote dd")) == ["200", "200", "0"]

    pick_sensor(tab, "fuel")
    pick_sensor(tab, "water")
    tab.type("Rate of Pitot airspeed", "450")
    expect tab.texts(css(".effect")) == ["+250, up from 200 Hz", "+100, new", "+10, new"]
    expect tab.texts(css(".quote dd")) == ["560", "200", "360"]
    expect tab.is_visible("That's 60 more than there's room for.")
    tab.click("Remove Fuel flow")
    expect tab.is_visible("That fits, and leaves 40 free.")

    tab.set_network(:lost_reply(1))
    tab.click("Send to the desk")
    let_the_page_retry()
    expect tab.texts(css("#waiting .price strong")) == ["Free", "+300", "+350", "+260"]
  })
}

test "the form doesn't offer a recorded rate that its sensor can no longer give" {
  play(() => {
    team = Team()
    fp1 = team.busy_run()
    team.set_top_rate("Front ride height", 300)
    tab = team.ann.open_tab("/runs/{fp1}/ask")
    tab.type("Add a sensor", "front ride")
    expect tab.is_visible("free up to 300 Hz")
    tab.press_in("Add a sensor", "enter")
    expect tab.value("Rate of Front ride height") == "300"
  })
}

test "an engineer slows a request down until it fits" {
  play(() => {
    team = Team()
    tab = team.bo.open_tab("/runs/{team.busy_run()}")
    expect not tab.is_visible("Revise Bouncing") and not tab.is_visible("Revise Stall")
    tab.click("Revise Kerbs")
    expect tab.texts(css(".quote dd")) == ["750", "400", "350"]
    tab.type("Rate of Front ride height", "500")
    tab.click("Send to the desk")
    expect tab.texts(css("#waiting .price strong")) == ["Free", "+300", "+200"]
  })
}

// Its own recording would count as someone else's, so a revision would look free.
test "the form quotes nothing for a request that has been approved meanwhile" {
  play(() => {
    team = Team()
    fp1 = team.busy_run()
    tab = team.ann.open_tab("/runs/{fp1}")
    tab.click("Revise Stall")
    expect tab.texts(css(".quote dd")) == ["500", "200", "300"]
    stall = team.id_of(fp1, "Stall")
    team.approve(fp1, [stall])
    let_pages_catch_up()
    expect tab.texts(css(".quote dd")) == []
    expect tab.is_visible("“Stall” has been approved. Withdraw it before you change it.")

    team.ann.send(team.withdrawal(fp1, stall))
    let_pages_catch_up()
    expect tab.texts(css(".quote dd")) == ["500", "200", "300"]
  })
}

test "a thousand written the Italian way isn't quoted as fitting" {
  play(() => {
    team = Team()
    tab = team.ann.open_tab("/runs/{team.busy_run()}/ask")
    pick_sensor(tab, "wheel")
    tab.type("Rate of Wheel speed", "1.000")
    expect not tab.has_text(css(".quote"), "That fits")
  })
}

test "a quote is for every sensor on the form, or else there's none" {
  play(() => {
    team = Team()
    tab = team.bo.open_tab("/runs/{team.busy_run()}")
    tab.click("Revise Kerbs")
    for (name, rate) in [("Front ride height", "650"), ("Floor pressure", "100")] {
      for unreadable in ["", "0", "-5", "0,5", "1.000", "1 000", "1k", "1000001"] {
        tab.type("Rate of {name}", unreadable)
        expect tab.texts(css(".quote")) == [no_rate]
        tab.type("Rate of {name}", rate)
        expect tab.texts(css(".quote dd")) == ["750", "400", "350"]
      }
    }
  })
}

// ## Unsent work

test "a half-written request is still there after a look at the sensors" {
  play(() => {
    team = Team()
    tab = team.ann.open_tab("/runs/{team.plan("FP1")}/ask")
    tab.type("Title", "Cooling")
    pick_sensor(tab, "water")
    pick_sensor(tab, "fuel")
    tab.click(css("nav a", text: "Sensors"))
    tab.back()
    expect tab.texts(css(".need-fields strong")) == ["Water temperature", "Fuel flow"]
    expect tab.value("Title") == "Cooling"
  })
}

// Returns Bo's tab, in which he has changed every part of a new request or of Kerbs.
fn start_writing(team: Team, run_id: Str, is_revision: Bool) -> BrowserTab {
  tab = team.bo.open_tab("/runs/{run_id}")
  open_form(tab, is_revision)
  tab.type("Title", "Cooling")
  tab.type("What it's for", "It ran hot at Imola.")
  if is_revision { tab.click("Remove Floor pressure") }
  pick_sensor(tab, "fuel")
  tab.type("Rate of Fuel flow", "33")
  tab
}

fn open_form(tab: BrowserTab, is_revision: Bool) {
  tab.click(if is_revision { "Revise Kerbs" } else { "New request" })
}

fn form_contents(tab: BrowserTab) -> List<Text> {
  sensors = tab.texts(css(".need-fields strong"))
  [tab.value("Title"), tab.value("What it's for")]
    + sensors.map(name => "{name} at {tab.value("Rate of {name}")}")
}

type Interruption = reload | link_and_back | look_at_desk | approval

test "whatever interrupts a form, all of it comes back, and is what's sent" {
  set_time_limit(2m)
  (interruption, is_revision) = (each(Interruption.all), each(false, true))
  play(() => {
    team = Team()
    fp1 = team.busy_run()
    _ = team.tea.send(Server.runs.update(fp1, Edit.of(monza("FP1"), monza("FP1", 2_000))))
    tab = start_writing(team, fp1, is_revision)
    written = form_contents(tab)
    match interruption {
      :reload => tab.reload()
      :link_and_back => {
        tab.click(css("nav a", text: "Sensors"))
        tab.back()
      }
      :look_at_desk => {
        tab.click("Monza · FP1")
        open_form(tab, is_revision)
      }
      :approval => {
        team.approve(fp1, [team.id_of(fp1, "Kerbs")])
        let_pages_catch_up()
        tab.click("Monza · FP1")
        tab.click("Withdraw Kerbs")
        tab.click(css("dialog button", text: "Withdraw"))
        open_form(tab, is_revision)
      }
    }

    expect form_contents(tab) == written
    tab.click("Send to the desk")
    kept: List<(Str, Int)> = if is_revision { [("Front ride height", 650)] } else { [] }
    wanted = team.ask("Cooling", kept + [("Fuel flow", 33)])
    expect team.desk(fp1).requests.count(it => {
      it.entry.ask == Ask { ..wanted, purpose: "It ran hot at Imola." }
    }) == 1
  })
}

test "nothing of a form stays on the device once it's sent or canceled, or after a sign-out" {
  set_time_limit(2m)
  (button, is_revision) = (each("Send to the desk", "Cancel", "Sign out"), each(false, true))
  play(() => {
    team = Team()
    tab = start_writing(team, team.busy_run(), is_revision)
    wait(5s)  // The draft is written to the device a moment after it changes.
    expect is_on_device(tab, "Imola")
    tab.click(button)
    wait(5s)
    expect not is_on_device(tab, "Imola")
  })
}

fn is_on_device(tab: BrowserTab, text: Str) -> Bool {
  TabStorageArea.all.any(area => {
    tab.stored_keys(area).any(key => (tab.stored(area, key) else "").contains(text))
  })
}
