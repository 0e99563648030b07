// Sensors whose names differ only in spaces, which an earlier release may have saved.
import test_tabs { css }
import server/rules
import server/saved_state
import server/scenarios { kill, main_host, start }
import server/store
import ./helpers/team { Team, name_is_taken, new_sensor }
import ./main { scene_settings }
import ./sensors
import ./state { Sensor }

// The sensors as they're saved, without today's rule about their names.
type EarlierState { sensors: store.Table<Text, Sensor> = store.Table() }

EarlierState is store.Tables

EarlierState is saved_state.Stored {
  fn rules(_before: EarlierState, _after: EarlierState, edit _tx: saved_state.Tx) {}
}

fn save_twins() {
  database = saved_state.Database<EarlierState>.new()
  with saved_state.Store = database.open_in("data") {
    database.change(rules.no_caller(), (earlier, _) => {
      earlier.sensors.insert("first", Sensor { details: new_sensor("Knock 1") })
      earlier.sensors.insert("second", Sensor { details: new_sensor("Knock1") })
    })

    database.close()
  }
}

test "twins that are already saved stay two sensors, which can be used and edited"
    with scenarios, test_tabs {
  scenarios.run(main.main, autostart: false, settings: scene_settings(), () => {
    main_host().run_function(() => save_twins())
    start([])
    team = Team()
    fp1 = team.plan("FP1")
    ids = ["Knock 1", "Knock1"].map(name => team.submit(team.ann, fp1, name, [(name, 300)]))
    kill()
    start([])

    tab = team.tea.open_tab("/sensors")
    expect tab.is_visible("Edit Knock 1")
    tab.click("Edit Knock1")
    tab.type("Standing rate, in Hz", "100")
    tab.type("Top rate, in Hz", "2000")
    tab.click("Save")
    tab.click("Retire Knock1")
    expect tab.texts(css("tr", showing: "Knock1"))[0]
      .starts_with("Knock1 Powertrain Retired 2,000 100 ")
    tab.click("Refit Knock1")
    expect team.sensor("Knock 1").details == new_sensor("Knock 1")

    team.approve(fp1, ids)
    expect team.desk(fp1).run.load == 600
    expect team.tea.send(Server.sensors.add(new_sensor("knock 1"))) fails e
      and e.message == name_is_taken
  })
}
