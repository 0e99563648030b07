import test_tabs { css, open_tab }
import server/scenarios { anonymous }
import ./account { join_by_form, signed_in }
import ./main { play }
import ./team { Team }

test "a new team has no sensors, and a visitor can't list them" with scenarios, test_tabs {
  play(() => {
    tab = open_tab("/sensors")
    join_by_form(tab, "ann")
    expect tab.is_visible("There are no sensors yet.")
    expect anonymous().send(Server.sensors.list()) fails e and e.kind is :signed_out
  })
}

test "telemetry adds a sensor, edits it and retires it" with scenarios, test_tabs {
  play(() => {
    tab = signed_in("admin").open_tab("/sensors")
    tab.click("Add a sensor")
    tab.type("Name", "Knock")
    tab.type("Part of the car", "Powertrain")
    tab.type("Top rate, in Hz", "0")
    tab.click("Add")
    expect tab.is_visible("Enter a whole rate from 1 to 1,000,000 Hz.")
    tab.type("Top rate, in Hz", "500")
    tab.click("Add")
    expect tab.texts(css("td"))[..4] == ["Knock", "Powertrain", "On the car", "500"]

    tab.click("Edit Knock")
    tab.type("Top rate, in Hz", "800")
    tab.click("Save")
    tab.click("Retire Knock")
    expect tab.texts(css("td"))[..4] == ["Knock", "Powertrain", "Retired", "800"]
  })
}

test "a sensor can't be listed twice, however it's capitalized" with scenarios {
  play(() => {
    team = Team()
    twin = SensorDetails { name: " YAW rate", system: :chassis, top_rate: 100 }
    expect team.tea.send(Server.sensors.add(twin)) fails e
      and e.message.contains("already a sensor")
    pitot = team.sensor("Pitot airspeed")
    expect team.tea.send(Server.sensors.update(pitot.id, Edit.of(pitot.details, twin))) fails e
      and e.message.contains("already a sensor")
    team.tea.send(Server.sensors.add_usual())
    expect team.tea.send(Server.sensors.list()).size == 23
  })
}

test "an engineer sees the sensors, and can't change them" with scenarios, test_tabs {
  play(() => {
    team = Team()
    (tab, yaw) = (team.ann.open_tab("/sensors"), team.sensor("Yaw rate"))
    expect tab.is_visible("Yaw rate")
    expect not tab.is_visible("Add a sensor") and not tab.is_visible("Retire Yaw rate")

    change = Edit.of(yaw.details, yaw.details)
    expect team.ann.send(Server.sensors.add(yaw.details)) fails e and e.kind is :forbidden
    expect team.ann.send(Server.sensors.add_usual()) fails e and e.kind is :forbidden
    expect team.ann.send(Server.sensors.update(yaw.id, change)) fails e and e.kind is :forbidden
    expect team.ann.send(Server.sensors.set_retired(yaw.id, true)) fails e and e.kind is :forbidden
  })
}
