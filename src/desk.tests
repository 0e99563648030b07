// Each figure here was worked out by hand from `Team.busy_run`.
import test_tabs { BrowserTab, css }
import server/scenarios
import ./main { play }
import ./team { Team }

with scenarios

pub fn readouts(tab: BrowserTab) -> List<Text> { tab.texts(css(".readouts strong")) }

test "a waiting request shows what it would add, given what's approved" with test_tabs {
  play(() => {
    team = Team()
    tab = team.bo.open_tab("/runs/{team.busy_run()}")
    expect readouts(tab) == ["700", "300", "1,000"]
    expect tab.attribute(css(".logger-panel .recorded"), "style") == "width: 70%;"
    expect tab.texts(css("#waiting h3")) == ["Drag", "Stall", "Kerbs"]
    expect tab.texts(css("#waiting .price strong")) == ["Free", "+300", "+350"]
    expect tab.texts(css("#waiting .price small"))
      == ["already recorded", "of 500 asked for", "50 too many"]
    expect tab.texts(css("#waiting .sensor")) == [
      "Pitot airspeed", "Pitot airspeed", "Floor pressure", "Front ride height", "Floor pressure",
    ]
    expect tab.texts(css("#waiting .rate")) == ["150 Hz", "400 Hz", "100 Hz", "650 Hz", "100 Hz"]
    expect tab.texts(css("#waiting .effect")) == [
      "already at 200 Hz",
      "+200, up from 200 Hz",
      "+100, new",
      "+250, up from 400 Hz",
      "+100, new",
    ]
    expect tab.attribute(css("#waiting .request:last-child li:first-child .recorded"), "style")
      == "width: 61.5%;"
    expect tab.attribute(css("#waiting .request:last-child li:first-child .extra"), "style")
      == "width: 38.4%;"
  })
}

test "an approved request shows what withdrawing it would free" with test_tabs {
  play(() => {
    team = Team()
    tab = team.bo.open_tab("/runs/{team.busy_run()}")
    expect tab.texts(css("#approved h3")) == ["Aero map", "Bouncing"]
    expect tab.texts(css("#approved .price strong")) == ["100", "400"]
    expect tab.texts(css("#approved .effect")) == [
      "would drop to 100 Hz",
      "would stay at 400 Hz",
      "would stay at 200 Hz",
      "would drop to 100 Hz",
      "would stop",
    ]
  })
}

test "a run's card has its room and its counts" with test_tabs {
  play(() => {
    team = Team()
    _ = team.busy_run()
    tab = team.ann.open_tab("/")
    expect tab.texts(css(".room")) == ["300 of 1,000 samples/s free"]
    expect tab.texts(css(".run-card .badge")) == ["3 waiting", "2 approved"]
  })
}

test "an empty run says so, and so does one that doesn't exist" with test_tabs {
  play(() => {
    team = Team()
    tab = team.ann.open_tab("/runs/{team.plan("FP1")}")
    expect tab.texts(css(".empty"))
      == ["Nothing is waiting for a decision.", "Nothing has been approved."]
    tab.visit("/runs/nothing")
    expect tab.is_visible("There's no such run. It may have been deleted.")
  })
}
