// Giving a sensor a standing rate, and clearing it.
import calls { Edit }
import test_tabs { css }
import server/scenarios { kill, start }
import ../share/sensor { SensorDetails }
import ./helpers/team { Team, new_sensor }
import ./main { play }
import ./sensors

with scenarios, test_tabs

const field = "Standing rate, in Hz"

// The rows of the Sensors screen that have a standing rate, as an engineer sees them.
fn shown_rates(team: Team) -> List<Text> {
  rows = team.ann.open_tab("/sensors").texts(css("td")).chunks(5)
  rows.filter(row => row[4] != "").map(row => "{row[0]} {row[4]}")
}

test "no sensor starts with a standing rate, and telemetry gives one on its form" {
  play(() => {
    team = Team()
    expect shown_rates(team).is_empty()
    tab = team.tea.open_tab("/sensors")
    tab.click("Edit Engine speed")
    tab.type(field, "1000")
    tab.click("Save")

    tab.click("Add a sensor")
    tab.type("Name", "Knock")
    tab.type("Part of the car", "Powertrain")
    tab.type("Top rate, in Hz", "500")
    tab.type(field, "501")
    tab.click("Add")
    expect tab.is_visible("The standing rate can't be above the top rate of 500 Hz.")
    tab.type(field, "1")
    tab.click("Add")
    expect shown_rates(team) == ["Engine speed 1,000", "Knock 1"]
  })
}

test "an engineer sees the standing rates, can't change them, and they outlast a restart" {
  play(() => {
    team = Team.with_standing_rates()
    oil = team.sensor("Oil pressure")
    change = Edit.of(oil.details, SensorDetails { ..oil.details, standing_rate: none })
    expect team.ann.send(Server.sensors.update(oil.id, change)) fails e and e.kind is :forbidden
    kill()
    start([])
    expect shown_rates(team) == ["Yaw rate 50", "Oil pressure 100", "Water temperature 10"]
  })
}

test "a standing rate is a whole number from 1 to the top rate" {
  play(() => {
    team = Team.with_standing_rates()
    tab = team.tea.open_tab("/sensors")
    tab.click("Edit Oil pressure")
    for typed in ["0", "-1", "1.5", "fast", "201"] {
      tab.type(field, typed)
      tab.click("Save")
      expect tab.attribute(field, "aria-invalid") == "true"
      expect team.sensor("Oil pressure").details.standing_rate == 100
    }

    tab.type(field, "200")
    tab.click("Save")
    expect team.sensor("Oil pressure").details.standing_rate == 200
  })
}

test "a top rate goes below the standing rate only if that's lowered or cleared with it" {
  typed = each("99", "")
  play(() => {
    team = Team.with_standing_rates()
    tab = team.tea.open_tab("/sensors")
    tab.click("Edit Oil pressure")
    tab.type("Top rate, in Hz", "99")
    tab.click("Save")
    expect tab.is_visible("The standing rate can't be above the top rate of 99 Hz.")
    expect team.sensor("Oil pressure").details.top_rate == 200

    tab.type(field, typed)
    tab.click("Save")
    saved = team.sensor("Oil pressure").details
    expect saved.top_rate == 99 and saved.standing_rate.map(it => Int(it)) == typed.to_int()
  })
}

test "a 41st standing rate is refused, counting retired sensors, and the 40 can still change" {
  play(() => {
    team = Team.with_standing_rates()
    team.set_retired("Yaw rate", true)
    for number in 4..=40 {
      _ = team.tea.send(Server.sensors.add(new_sensor("Knock {number}", standing_rate: 1)))
    }

    one_more = new_sensor("Knock 41", standing_rate: 1)
    refusal = "At most 40 sensors can have a standing rate, counting retired ones."
    expect team.tea.send(Server.sensors.add(one_more)) fails e and e.message == refusal
    expect team.set_standing_rate("Fuel flow", 1) fails e and e.message == refusal
    expect team.tea.send(Server.sensors.list()).size == 60

    team.set_top_rate("Fuel flow", 100)
    team.set_standing_rate("Oil pressure", 150)
    team.set_standing_rate("Yaw rate", none)
    team.set_standing_rate("Fuel flow", 1)
  })
}

test "setting or clearing a standing rate changes no list, load or request" {
  play(() => {
    team = Team()
    fp1 = team.busy_run()
    was = team.desk(fp1)
    for rate in [500, 1, none] {
      team.set_standing_rate("Yaw rate", rate)
      now = team.desk(fp1)
      expect (now.run, now.channels, now.requests) == (was.run, was.channels, was.requests)
    }
  })
}
