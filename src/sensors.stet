// The sensors that engineers can ask for.
import calls { Edit }
import server/backend { Staff, Tx, User }
import ../share/sensor { SensorDetails, most_standing }
import ./state { Sensor, State }
import ./usual_sensors

pub data ListedSensor { key id: Text, details: SensorDetails, is_retired: Bool }

export query list(user: User, db: State) -> List<ListedSensor> { catalog(user, db) }

pub fn catalog(user: User, db: State) -> List<ListedSensor> {
  db.all_sensors(user)
    .map((id, saved) => ListedSensor { id, details: saved.details, is_retired: saved.is_retired })
}

export mutation add(staff: Staff, edit db: State, edit tx: Tx, details: SensorDetails) -> Text {
  claim db.has_same_runs(old db)

  id = tx.new_id()
  check_name_is_free(staff, db, id, details.name)
  db.add_sensor(id, Sensor { details })
  check_standing_rate(db, details)
  id
}

// Skips those whose names are taken, so a second press adds nothing.
export mutation add_usual(staff: Staff, edit db: State, edit tx: Tx) {
  for details in usual_sensors.all {
    if db.sensors_named(staff, details.name).is_empty() {
      db.add_sensor(tx.new_id(), Sensor { details })
    }
  }
}

export mutation update(
  staff: Staff,
  edit db: State,
  id: Text,
  change: Edit<SensorDetails>,
) -> SensorDetails {
  claim db.has_same_runs(old db)

  saved = db.sensor(User.of_staff(staff), id)
  details = change.over(saved.details)
  if details.name != saved.details.name { check_name_is_free(staff, db, id, details.name) }
  if db.is_asked_for(id) and details.name != saved.details.name {
    fail calls.invalid("This sensor has been asked for, so it can't be renamed.")
  }

  db.put_sensor(id, Sensor { ..saved, details })
  check_standing_rate(db, details)
  details
}

export mutation set_retired(staff: Staff, edit db: State, id: Text, is_retired: Bool) {
  db.put_sensor(id, Sensor { ..db.sensor(User.of_staff(staff), id), is_retired })
}

// If one sensor were listed twice, its recording would be paid for twice.
fn check_name_is_free(staff: Staff, db: State, id: Str, name: Str) {
  if db.sensors_named(staff, name).any(other_id => other_id != id) {
    fail calls.invalid("There's already a sensor with that name.", field: "name")
  }
}

// The sensor is already in `db`, so it counts once whether or not it had a standing rate before.
fn check_standing_rate(db: State, details: SensorDetails) {
  rate = details.standing_rate else return
  if rate > details.top_rate {
    fail calls.invalid(
      "The standing rate can't be above the top rate of {details.top_rate.with_commas()} Hz.",
      field: "standing_rate",
    )
  }

  if db.standing_count() > most_standing {
    fail calls.invalid(
      "At most {most_standing} sensors can have a standing rate, counting retired ones.",
      field: "standing_rate",
    )
  }
}
