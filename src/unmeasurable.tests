// Requests that the car could measure when they were made, and now can't.
import calls
import random
import test_tabs { css }
import server/scenarios
import ../share/logger { Need }
import ./helpers/model { Probe }
import ./helpers/page {
  bar, cannot_measure, listed_sensors, panel_words, pick_sensor, quoted_cost, row_remarks,
}
import ./helpers/team { Team, monza }
import ./helpers/waiting { let_pages_catch_up, let_the_day_pass }
import ./main { play }
import ./runs

with scenarios, test_tabs

// Returns the ids of the run, Ann's request and Bo's.
fn two_requests(team: Team) -> (Text, Text, Text) {
  fp1 = team.plan("FP1")
  anns = team.submit(team.ann, fp1, "Aero map", [("Pitot airspeed", 200), ("Yaw rate", 100)])
  bos = team.submit(team.bo, fp1, "Balance", [("Yaw rate", 250)])
  (fp1, anns, bos)
}

test "a request for a retired sensor isn't approved, alone or in a batch, until that's put back" {
  play(() => {
    team = Team()
    (fp1, anns, bos) = two_requests(team)
    team.set_retired("Pitot airspeed", true)
    batches: List<List<Text>> = [[anns], [anns, bos], [bos, anns]]
    for ids in batches {
      expect team.approve(fp1, ids) fails e
        and e.message
          == "That can't be approved. In “Aero map”, Pitot airspeed is no longer on the car."
      expect team.desk(fp1).run.load == 0
    }

    team.approve(fp1, [bos])
    expect team.desk(fp1).run.load == 250
    team.set_retired("Pitot airspeed", false)
    team.approve(fp1, [anns])
    expect team.desk(fp1).run.load == 450
  })
}

test "an approved request for a retired sensor keeps its room, and holds up the lock" {
  play(() => {
    team = Team()
    (fp1, anns, bos) = two_requests(team)
    team.approve(fp1, [anns, bos])
    team.set_retired("Pitot airspeed", true)
    expect team.desk(fp1).run.approved_count == 2 and team.desk(fp1).run.load == 450

    tab = team.tea.open_tab("/runs/{fp1}?tab=logger")
    tab.click("Lock the list")
    tab.click("Lock it")
    expect team.desk(fp1).locked_by is none
    expect tab.has_text(css("body"), "In “Aero map”, Pitot airspeed is no longer on the car.")
    expect listed_sensors(tab) == ["Yaw rate", "Pitot airspeed (retired)"]

    team.defer(fp1, anns)
    team.tea.send(team.locking(fp1))
    expect team.desk(fp1).channels == [Need { sensor_id: team.sensor("Yaw rate").id, rate: 250 }]
  })
}

test "a waiting request for a retired sensor is deferred by the lock" {
  play(() => {
    team = Team()
    fp1 = team.plan("FP1")
    id = team.submit(team.ann, fp1, "Aero map", [("Pitot airspeed", 200)])
    team.set_retired("Pitot airspeed", true)
    team.tea.send(team.locking(fp1))
    expect team.desk(fp1).channels.is_empty() and team.entry(fp1, id).status is :deferred
  })
}

test "a lower top rate leaves a locked list alone, and holds up one that's still open" {
  play(() => {
    team = Team()
    ((fp1, _, bos_first), fp2) = (two_requests(team), team.plan("FP2"))
    team.approve(fp1, [bos_first])
    team.tea.send(team.locking(fp1))
    anns = team.submit(team.ann, fp2, "Turn-in", [("Yaw rate", 250)])
    bos = team.submit(team.bo, fp2, "Balance", [("Yaw rate", 200)])
    team.approve(fp2, [anns])
    team.set_top_rate("Yaw rate", 200)

    tab = team.tea.open_tab("/runs/{fp1}?tab=logger")
    expect tab.texts(css("td"))[..3] == ["Yaw rate", "Chassis", "250"]
    tab.click("Download CSV")
    expect tab.downloads()[0].text().lines()[1..] == ["Yaw rate,Chassis,250"]

    tab.visit("/runs/{fp2}")
    expect tab.texts(css(".sensor")) == ["Yaw rate", "Yaw rate (top rate is 200 Hz)"]
    expect tab.texts(css("#waiting .price strong")) == ["Free"]
    tab.click("Approve Balance")
    expect team.entry(fp2, bos).status is :approved and team.desk(fp2).run.load == 250
    tab.click("Logger list")
    expect listed_sensors(tab) == ["Yaw rate (top rate is 200 Hz)"]
    expect team.tea.send(team.locking(fp2)) fails e
      and e.message
        == "The car can't record this list, so it can't be locked. In “Turn-in”, Yaw rate can't be sampled faster than 200 Hz."

    team.ann.send(team.withdrawal(fp2, anns))
    expect team.desk(fp2).run.load == 200
    team.tea.send(team.locking(fp2))

    expect team.rename("Yaw rate", "Roll rate") fails e and e.message.contains("can't be renamed")
  })
}

test "a refusal names the first five obstacles, and counts the rest" {
  play(() => {
    team = Team()
    fp1 = team.plan("FP1")
    needs = [("Yaw rate", 1), ("Wheel speed", 1), ("Fuel flow", 1)]
    ids = ["A", "B", "C"].map(title => team.submit(team.ann, fp1, title, needs))
    for name in ["Yaw rate", "Fuel flow"] { team.set_retired(name, true) }
    expect team.approve(fp1, ids) fails e
      and e.message.replace(" is no longer on the car", "")
        == "That can't be approved. In “A”, Yaw rate. In “A”, Fuel flow. In “B”, Yaw rate. In “B”, Fuel flow. In “C”, Yaw rate. The cards show 1 more."
  })
}

// ## What the desk shows

test "the desk says what's wrong before anything is pressed, until the sensor is put back" {
  play(() => {
    team = Team()
    fp1 = team.busy_run()
    tab = team.tea.open_tab("/runs/{fp1}")
    tab.click("Try with others: Drag")
    tab.click("Try with others: Stall")
    team.set_retired("Floor pressure", true)
    team.set_retired("Yaw rate", true)
    let_pages_catch_up()
    expect tab.texts(css(".sensor")).filter(it => it.contains("("))
      == ["Floor pressure (retired)", "Floor pressure (retired)", "Yaw rate (retired)"]
    expect tab.texts(css(".request > .warning")) == [
      "The car can't measure this, so it can't be approved.",
      "The car can't measure this, so it can't be approved.",
      "The car can't measure this, so the list can't be locked while it's approved.",
    ]
    expect tab.is_disabled("Approve Stall") and not tab.is_disabled("Approve Drag")
    expect tab.is_disabled("Approve together") and tab.is_visible("The car can't measure “Stall”.")

    team.set_retired("Floor pressure", false)
    team.set_retired("Yaw rate", false)
    let_pages_catch_up()
    expect tab.count(css(".request .warning")) == 0 and not tab.is_disabled("Approve Stall")
    tab.click("Approve together")
    expect team.desk(fp1).run.load == 1_000
  })
}

test "a run is marked until it's locked, even once its day has passed" {
  (is_locked, has_passed) = (each(false, true), each(false, true))
  play(() => {
    team = Team()
    fp1 = team.busy_run()
    if is_locked { team.tea.send(team.locking(fp1)) }
    team.set_retired("Yaw rate", true)
    if has_passed { let_the_day_pass() }
    tab = team.bo.open_tab("/runs/{fp1}")
    expect tab.count(css(".sensor .warning, .request > .warning")) == if is_locked { 0 } else { 2 }
    tab.click("Logger list")
    expect listed_sensors(tab)[2] == if is_locked { "Yaw rate" } else { "Yaw rate (retired)" }
  })
}

// ## What the ticks' bar says

test "the bar shows the load of what the car can't measure, and doesn't say that it fits" {
  play(() => {
    team = Team()
    tab = team.tea.open_tab("/runs/{team.run_with_two_waiting()}")
    tab.click("Try with others: Stall")
    team.set_retired("Floor pressure", true)
    let_pages_catch_up()
    expect bar(tab).filter(line => not line.is_empty()) == [
      "1 request would add 300 samples/s",
      "The load would be 1,000 samples/s.",
      "The car can't measure “Stall”.",
    ]

    tab.click("Try with others: Kerbs")
    expect bar(tab)[1..] == [
      "The load would be 1,250 samples/s.",
      "That's 250 more than there's room for. They save 100 by sharing sensors.",
      "The car can't measure “Stall”.",
    ]

    tab.click("Try with others: Kerbs")
    team.set_retired("Floor pressure", false)
    let_pages_catch_up()
    expect bar(tab)[1..] == ["The load would be 1,000 samples/s.", "That fits, and leaves 0 free."]
  })
}

test "the bar still says what fits if an unmeasurable request only stays on, or comes off" {
  play(() => {
    team = Team()
    fp1 = team.run_with_two_waiting()
    team.set_retired("Yaw rate", true)
    tab = team.tea.open_tab("/runs/{fp1}")
    tab.click("Try with others: Stall")
    expect bar(tab).last() == "That fits, and leaves 0 free."
    tab.click("Try taking off: Bouncing")
    expect bar(tab).last() == "That fits, and leaves 400 free."
    tab.click("Apply the swap")
    expect team.desk(fp1).run.load == 600
  })
}

// ## What a request's form says

test "a revision's form marks a retired sensor, and promises nothing that the car can't measure" {
  play(() => {
    team = Team()
    fp1 = team.run_with_stall()
    team.set_retired("Floor pressure", true)
    tab = team.ann.open_tab("/runs/{fp1}")
    tab.click("Revise Stall")
    expect row_remarks(tab) == ["+200, up from 200 Hz", "retired"]
    expect panel_words(tab) == cannot_measure

    tab.click("Remove Floor pressure")
    expect quoted_cost(tab) == ["200"]
    expect panel_words(tab) == "That fits, and leaves 100 free."
    tab.type("Rate of Pitot airspeed", "501")
    expect row_remarks(tab) == ["too fast for it"] and panel_words(tab) == cannot_measure
  })
}

test "a new request's form marks a sensor that's retired while it's being written" {
  play(() => {
    team = Team()
    tab = team.bo.open_tab("/runs/{team.run_with_stall()}/ask")
    pick_sensor(tab, "fuel")
    expect panel_words(tab) == "That fits, and leaves 200 free."
    team.set_retired("Fuel flow", true)
    let_pages_catch_up()
    expect row_remarks(tab) == ["retired"] and panel_words(tab) == cannot_measure
  })
}

// The run is small, so that only some forms fit. It's locked toward the end, which takes the marks
// off its cards, and ends all encouragement.
test "whatever is typed or happens to the sensors, a form says just what the car can't measure" (
  seed: u32,
) {
  set_time_limit(2m)
  play(() => {
    var rng = random.new(seed)
    (team, names) = (Team(), Probe.all.map(probe => probe.sensor_name))
    fp1 = team.tea.send(Server.runs.plan(monza("FP1", capacity: 450)))
    _ = team.submit(team.ann, fp1, "Balance", names.map(name => (name, 100)))
    (asking, revising) = (team.bo.open_tab("/runs/{fp1}/ask"), team.ann.open_tab("/runs/{fp1}"))
    for name in names { pick_sensor(asking, name) }
    revising.click("Revise Balance")

    // A rate of 0 can't be read.
    var rates = [100, 100, 100], is_retired = [false, false, false]
    var top_rates = Probe.all.map(probe => probe.usual_top_rate)
    for step in 0..8 {
      if step == 6 { team.tea.send(team.locking(fp1)) }
      i = rng.below(3)
      match rng.below(4) {
        0 => {
          is_retired[i] = rng.below(3) == 0
          team.set_retired(names[i], is_retired[i])
        }
        1 => {
          top_rates[i] = [199, 200, 500][rng.below(3)]
          team.set_top_rate(names[i], top_rates[i])
        }
        else => {
          rates[i] = [0, 100, 100, 200, 200, 201, 501][rng.below(7)]
          for tab in [asking, revising] { tab.type("Rate of {names[i]}", "{rates[i]}") }
        }
      }

      let_pages_catch_up()
      marks = List<Text>
        .filled_by(3, at => {
          if is_retired[at] {
            "retired"
          } else if rates[at] > top_rates[at] {
            "too fast for it"
          } else {
            ""
          }
        })
        .filter(mark => mark != "")
      for tab in [asking, revising] {
        expect tab.texts(css(".need-fields .danger")) == marks
        expect tab.is_visible(cannot_measure) == not marks.is_empty()
        is_encouraging =
          ["That fits", "You can still send it"].any(it => tab.has_text(css("form"), it))
        expect is_encouraging == (marks.is_empty() and not rates.has(0) and step < 6)
      }
    }
  })
}
