// What a request's form says once its run is locked, or its day has passed.
import calls { Edit }
import test_tabs { BrowserTab, css }
import server/scenarios
import ./helpers/page {
  cannot_measure, no_rate, panel_words, pick_sensor, quoted_cost, row_remarks,
}
import ./helpers/team { Team, monza }
import ./helpers/waiting { let_pages_catch_up, let_the_day_pass }
import ./main { play }
import ./runs

with scenarios, test_tabs

const closed = "This run takes no more requests."

// The phone's header and its navigation cover the top and the bottom of the window.
fn is_in_sight(tab: BrowserTab, target: Str) -> Bool {
  (box, header) = (tab.bounding_box(target), tab.bounding_box(css(".shell > header")))
  box.y >= header.y + header.height and box.y + box.height <= tab.bounding_box(css("nav")).y
}

test "on a phone, a revision's form says beside its button that the run has been locked" {
  set_time_limit(2m)
  play(() => {
    team = Team()
    fp1 = team.run_with_two_waiting()
    kerbs = team.request(fp1, "Kerbs").entry
    tab = team.bo.open_tab("/runs/{fp1}")
    tab.resize(390, 800)
    tab.click("Revise Kerbs")
    tab.scroll_by(css("h1"), 0.0, 2_000.0)
    expect is_in_sight(tab, "Send to the desk") and quoted_cost(tab) == ["350"]
    expect tab.has_text(css(".quote"), "You can still send it")

    team.tea.send(team.locking(fp1))
    let_pages_catch_up()
    expect panel_words(tab) == "That's 50 more than there's room for. {closed}"
    expect is_in_sight(tab, css(".quote [role=status]"))
    expect tab.texts(css("main > .alert")) == [closed]

    tab.type("Rate of Front ride height", "500")
    expect quoted_cost(tab) == ["200"] and panel_words(tab) == closed
    tab.click("Send to the desk")
    expect tab.has_text(css(".form-error"), "locked")
    expect tab.value("Rate of Front ride height") == "500"
    expect team.entry(fp1, kerbs.id).ask == kerbs.ask
    expect team.entry(fp1, kerbs.id).status is :deferred
  })
}

test "a locked run's form says so, along with what the car can't measure, even with no rate" {
  play(() => {
    team = Team()
    fp1 = team.run_with_two_waiting()
    tab = team.ann.open_tab("/runs/{fp1}/ask")
    pick_sensor(tab, "fuel")
    expect panel_words(tab) == "That fits, and leaves 200 free."
    team.tea.send(team.locking(fp1))
    let_pages_catch_up()
    expect panel_words(tab) == closed

    team.set_retired("Fuel flow", true)
    let_pages_catch_up()
    expect row_remarks(tab) == ["retired"]
    expect panel_words(tab) == "{cannot_measure} {closed}"
    tab.type("Rate of Fuel flow", "")
    expect panel_words(tab) == "{no_rate} {cannot_measure} {closed}"
  })
}

test "a passed run's form promises nothing until the run is moved, though its bar does" {
  play(() => {
    team = Team()
    fp1 = team.run_with_two_waiting()
    let_the_day_pass()
    tab = team.ann.open_tab("/runs/{fp1}/ask")
    pick_sensor(tab, "fuel")
    expect quoted_cost(tab) == ["100"] and panel_words(tab) == closed

    teas_tab = team.tea.open_tab("/runs/{fp1}")
    teas_tab.click("Try with others: Stall")
    expect teas_tab.texts(css(".batch-bar small")) == ["That fits, and leaves 0 free."]

    moving = Edit.of(monza("FP1"), monza("FP1", day: "2027-03-12"))
    _ = team.tea.send(Server.runs.update(fp1, moving))
    let_pages_catch_up()
    expect panel_words(tab) == "That fits, and leaves 200 free."
    tab.type("Title", "Cooling")
    tab.click("Send to the desk")
    expect team.titles(fp1, :waiting) == ["Stall", "Kerbs", "Cooling"]
  })
}

test "a revision is refused for the day first, and for a retired sensor once the run is moved" {
  play(() => {
    team = Team()
    fp1 = team.run_with_stall()
    team.set_retired("Floor pressure", true)
    let_the_day_pass()
    tab = team.ann.open_tab("/runs/{fp1}/revise/{team.id_of(fp1, "Stall")}")
    tab.click("Send to the desk")
    expect tab.texts(css(".form-error"))
      == ["This run's day has passed, so it takes no more requests."]

    moving = Edit.of(monza("FP1"), monza("FP1", day: "2027-03-14"))
    _ = team.tea.send(Server.runs.update(fp1, moving))
    tab.click("Send to the desk")
    expect tab.texts(css(".form-error")) == ["Floor pressure is no longer on the car."]
  })
}

// ## Every form, on a run in every phase

type RunChange = nothing | day_passes | moved_later | locked

// One run goes through all of these in turn, under both open forms. It has room for 150, and
// Fuel flow's top rate is 200.
test "whatever is typed, a form encourages sending only while its run takes requests" {
  set_time_limit(2m)
  play(() => {
    team = Team()
    planned = monza("FP1", capacity: 150)
    fp1 = team.tea.send(Server.runs.plan(planned))
    id = team.submit(team.ann, fp1, "Cooling", [("Fuel flow", 100)])
    asking = team.bo.open_tab("/runs/{fp1}/ask")
    pick_sensor(asking, "fuel")
    revising = team.ann.open_tab("/runs/{fp1}/revise/{id}")

    for change in RunChange.all {
      match change {
        :nothing => {}
        :day_passes => let_the_day_pass()
        :moved_later => {
          moving = Edit.of(planned, monza("FP1", capacity: 150, day: "2027-03-12"))
          _ = team.tea.send(Server.runs.update(fp1, moving))
        }
        :locked => team.tea.send(team.locking(fp1))
      }

      is_open = change is :nothing | :moved_later
      for is_retired in [false, true] {
        team.set_retired("Fuel flow", is_retired)  // A page hears of the date with the next change.
        let_pages_catch_up()
        for tab in [asking, revising] {
          for rate in ["150", "151", "201", ""] {
            tab.type("Rate of Fuel flow", rate)
            expect (change, rate, panel_words(tab))
              == (change, rate, expected_words(rate, is_retired, is_open))
            is_encouraging = ["fits", "can still"].any(it => tab.has_text(css("main"), it))
            expect is_open or not is_encouraging
          }
        }
      }
    }
  })
}

fn expected_words(rate: Str, is_retired: Bool, is_open: Bool) -> Text {
  var words: List<Text> = []
  if rate == "" { words.push(no_rate) }
  if is_retired or rate == "201" {
    words.push(cannot_measure)
  } else if rate == "151" {
    words.push("That's 1 more than there's room for.")
    if is_open {
      words.push("You can still send it, but a request is granted whole or not at all.")
    }
  } else if rate == "150" and is_open {
    words.push("That fits, and leaves 0 free.")
  }

  if not is_open { words.push(closed) }
  words.join(" ")
}
