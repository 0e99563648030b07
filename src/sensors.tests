import calls
import test_tabs { css, open_tab, role }
import server/scenarios { anonymous, kill, power_loss, start }
import ./helpers/accounts { invited, sign_in_by_form, signed_in }
import ./helpers/team { Team, name_is_taken, new_sensor }
import ./main { play }

test "a new team has no sensors, and a visitor can't list them" with scenarios, test_tabs {
  play(() => {
    tab = open_tab("/sensors")
    _ = invited("ann")
    sign_in_by_form(tab, "ann", "a-password")
    expect tab.is_visible("There are no sensors yet.")
    expect anonymous().send(Server.sensors.list()) fails e and e.kind is :signed_out
  })
}

test "telemetry adds a sensor, edits it and retires it" with scenarios, test_tabs {
  play(() => {
    tab = signed_in("admin").open_tab("/sensors")
    tab.click("Add a sensor")
    tab.type("Name", "Knock")
    tab.type("Part of the car", "Powertrain")
    tab.type("Top rate, in Hz", "0")
    tab.click("Add")
    expect tab.is_visible("Enter a whole rate from 1 to 1,000,000 Hz.")
    tab.type("Top rate, in Hz", "500")
    tab.click("Add")
    expect tab.texts(css("td"))[..4] == ["Knock", "Powertrain", "On the car", "500"]

    tab.click("Edit Knock")
    tab.type("Top rate, in Hz", "800")
    tab.click("Save")
    tab.click("Retire Knock")
    expect tab.texts(css("td"))[..4] == ["Knock", "Powertrain", "Retired", "800"]
  })
}

test "a retired sensor's status loses its style, and can be filtered by" with scenarios, test_tabs {
  play(() => {
    team = Team()
    team.set_retired("Yaw rate", true)
    tab = team.ann.open_tab("/sensors")
    expect tab.texts(css("td .status.success")) == List<Text>.filled(22, "On the car")
    expect tab.texts(css("td .status:not(.success)")) == ["Retired"]
    tab.click("Filter by Status")
    tab.click(role(:checkbox, "Retired"))
    expect tab.texts(css("td"))[..3] == ["Yaw rate", "Chassis", "Retired"]
    expect tab.count(css("tbody tr")) == 1
  })
}

test "a sensor can't be listed twice, however it's capitalized" with scenarios {
  play(() => {
    team = Team()
    twin = SensorDetails { name: " YAW rate", system: :chassis, top_rate: 100 }
    expect team.tea.send(Server.sensors.add(twin)) fails e
      and e.message.contains("already a sensor")
    pitot = team.sensor("Pitot airspeed")
    expect team.tea.send(Server.sensors.update(pitot.id, Edit.of(pitot.details, twin))) fails e
      and e.message.contains("already a sensor")
    team.tea.send(Server.sensors.add_usual())
    expect team.tea.send(Server.sensors.list()).size == 23
  })
}

test "a doubled space doesn't make a second sensor" with scenarios {
  play(() => {
    twin = SensorDetails { name: "Yaw  rate", system: :chassis, top_rate: 500 }
    expect Team().tea.send(Server.sensors.add(twin)) fails e
      and e.message.contains("already a sensor")
  })
}

test "a space more or less doesn't make a second sensor, though punctuation does" with scenarios {
  play(() => {
    team = Team()
    _ = team.tea.send(Server.sensors.add(new_sensor("Knock 1")))
    for name in ["Knock1", "KNOCK1", "Yawrate"] {
      expect team.tea.send(Server.sensors.add(new_sensor(name))) fails e
        and e.message == name_is_taken
    }

    expect team.rename("Fuel flow", "K nock 1") fails e and e.message == name_is_taken
    team.set_retired("Knock 1", true)
    expect team.tea.send(Server.sensors.add(new_sensor("Knock1"))) fails e
      and e.message == name_is_taken

    for name in ["Knock 2", "Knock-1"] { _ = team.tea.send(Server.sensors.add(new_sensor(name))) }
    team.rename("Knock 2", "Knock2")
    expect team.tea.send(Server.sensors.list())[23..].map(it => it.details.name)
      == ["Knock 1", "Knock2", "Knock-1"]
  })
}

test "an engineer sees the sensors, and can't change them" with scenarios, test_tabs {
  play(() => {
    team = Team()
    (tab, yaw) = (team.ann.open_tab("/sensors"), team.sensor("Yaw rate"))
    expect tab.is_visible("Yaw rate")
    expect not tab.is_visible("Add a sensor") and not tab.is_visible("Retire Yaw rate")

    change = Edit.of(yaw.details, yaw.details)
    expect team.ann.send(Server.sensors.add(yaw.details)) fails e and e.kind is :forbidden
    expect team.ann.send(Server.sensors.add_usual()) fails e and e.kind is :forbidden
    expect team.ann.send(Server.sensors.update(yaw.id, change)) fails e and e.kind is :forbidden
    expect team.ann.send(Server.sensors.set_retired(yaw.id, true)) fails e and e.kind is :forbidden
  })
}

// ## A sensor that's asked for

// Whether telemetry is kept from renaming the sensor. If not, it's put back.
fn is_held(team: Team, name: Str) -> Bool {
  ListedSensor { id, details, .. } = team.sensor(name)
  renamed = SensorDetails { ..details, name: "Another" }
  reply = team.tea.post_call(Server.sensors.update(id, Edit.of(details, renamed)))
  if reply.status() == 200 {
    _ = team.tea.send(Server.sensors.update(id, Edit.of(renamed, details)))
  } else {
    expect reply.contains("has been asked for")
  }

  expect team.sensor(name).details == details
  reply.status() != 200
}

type Restart = no_restart | after_kill | after_power_loss

fn restart(how: Restart) {
  match how {
    :no_restart => return
    :after_kill => kill()
    :after_power_loss => power_loss()
  }

  start([])
}

test "a revision frees the sensor that it drops, and holds the one that it adds" with scenarios {
  play(() => {
    team = Team()
    fp1 = team.plan("FP1")
    id = team.submit(team.ann, fp1, "Balance", [("Yaw rate", 100), ("Wheel speed", 100)])
    expect is_held(team, "Yaw rate") and not is_held(team, "Fuel flow")
    _ = team.ann.send(team.revision(fp1, id, [("Wheel speed", 100), ("Fuel flow", 1)]))
    restart(each(Restart.all))
    expect not is_held(team, "Yaw rate")
    expect is_held(team, "Wheel speed") and is_held(team, "Fuel flow")
  })
}

test "a sensor is held until the last request on any run has dropped it" with scenarios {
  play(() => {
    team = Team()
    (fp1, fp2, how) = (team.plan("FP1"), team.plan("FP2"), each(Restart.all))
    requests = [fp1, fp1, fp2].map(run_id => {
      (copy run_id, team.submit(team.ann, run_id, "Balance", [("Yaw rate", 100)]))
    })

    for (run_id, id) in requests {
      expect is_held(team, "Yaw rate")
      _ = team.ann.send(team.revision(run_id, id, [("Fuel flow", 1)]))
      restart(how)
    }

    expect not is_held(team, "Yaw rate")
  })
}

test "a request holds its sensor whatever has become of it, on a locked run too" with scenarios {
  play(() => {
    team = Team()
    fp1 = team.plan("FP1")
    names = ["Yaw rate", "Wheel speed", "Fuel flow", "Oil pressure", "Engine speed"]
    for name in names { _ = team.submit(team.ann, fp1, name, [(name, 100)]) }
    team.approve(fp1, [team.id_of(fp1, "Yaw rate")])
    team.ann.send(team.withdrawal(fp1, team.id_of(fp1, "Wheel speed")))
    team.defer(fp1, team.id_of(fp1, "Fuel flow"))
    team.decline(fp1, team.id_of(fp1, "Oil pressure"))
    if each(false, true) { team.tea.send(team.locking(fp1)) }
    restart(each(Restart.all))
    for name in names { expect is_held(team, name) }
    expect not is_held(team, "Brake pressure")
  })
}
