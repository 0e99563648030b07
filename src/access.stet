// Who may see and do what. State's tables are private, so queries and mutations get their rows from
// these functions, and don't test the caller themselves.
//
// Everyone who can sign in is on the team, and may read all of its work. So a read only asks for a
// User, which an export that's open to visitors doesn't have. What's only for telemetry
// engineers and admins asks for Staff.
part of state

// ## People

pub fn State.name_of(self, _user: User, id: Str) -> Text { @names.get(id) else "" }
pub fn State.name_for_staff(self, _staff: Staff, id: Str) -> Text { @names.get(id) else "" }

// ## Sensors

pub fn State.all_sensors(self, _user: User) -> Map<Text, Sensor> { @sensors.all().to_map() }

// Returns its id.
pub fn State.sensor_named(self, _staff: Staff, name: Str) -> Text? {
  @sensors.find(it => it.name, unicode.name_key(name))?.0
}

pub fn State.sensor_to_change(self, _staff: Staff, id: Str) -> Sensor {
  @sensors.get(id) else fail calls.not_found("There's no such sensor.")
}

// ## Runs

pub fn State.all_runs(self, _user: User) -> Map<Text, Run> { @runs.all().to_map() }

pub fn State.run(self, _user: User, id: Str) -> Run { @find_run(id) }

pub fn may_manage(user: User) -> Bool { user.role >= Role.telemetry.rank() }

pub fn State.run_to_manage(self, _staff: Staff, id: Str) -> Run { @find_run(id) }

fn State.find_run(self, id: Str) -> Run {
  @runs.get(id) else fail calls.not_found("There's no such run. It may have been deleted.")
}
