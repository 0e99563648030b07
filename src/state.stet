// What the server saves, and the rules that it follows. Rows are held in memory, and each change is
// synced to a log on disk before the reply is sent.
part access

import calls
import unicode
import server/backend { Staff, User }
import server/members
import server/saved_state
import server/store
import ../share/sensor { SensorDetails }
import ./roles { Role }
import ./run { Run }

// A form shows the message that follows each `where`.
pub type UserName = Text
  where not it.is_blank() and it.char_count() <= 100, "Enter a name of up to 100 characters."

pub data Sensor { details: SensorDetails, is_retired: Bool = false }

pub data SensorIndexes { name: store.Index<Text> }

pub SensorIndexes is store.Indexes<Text, Sensor> {
  fn add_keys(edit self, _id: Text, saved: Sensor) {
    @name.add_unique(unicode.name_key(saved.details.name))
  }
}

pub type State {
  // By user id. Show these to others, and not email addresses.
  names: store.Table<Text, UserName> = store.Table(),
  sensors: store.Table<Text, Sensor, store.InMemory, SensorIndexes> = store.Table(),  // by id
  runs: store.Table<Text, Run> = store.Table(),                                       // by id
}

pub State is store.Tables

pub const database = saved_state.Database<State>.new()

// Users sign in with an email address that they've shown is theirs. Their session is in a cookie.
pub const store_options: saved_state.Options = saved_state.Options {
  members: members.Options {
    token_transport: :cookie,
    names: :confirmed_emails,
    // So that an admin who leaves can be removed by another. Any admin can then demote or disable
    // the rest, so say that in your README.
    top_role: Role.admin.rank(),
  },
}

pub State is saved_state.Stored {
  keeps_members = true
  keeps_jobs = true
  staff_role = Role.telemetry.rank()  // The lowest rank for an export that takes `Staff`.

  // This runs after every change, whichever mutation, job or sign-up made it. If a rule is broken,
  // nothing is saved.
  fn rules(before: State, after: State, edit tx: saved_state.Tx) {
    State { names, sensors, runs } = after

    only_own_name = names.all_changes(before.names, (member_id, _, _) => member_id == tx.user_id)
    tx.guard_rule(
      "only staff can set someone else's name",
      only_own_name or tx.role >= Role.telemetry.rank(),
    )

    is_telemetry = tx.role >= Role.telemetry.rank()
    same_sensors = sensors.all_changes(before.sensors, (_, _, _) => false)
    kept_sensors = tx.keeps_rule("only telemetry changes the sensors", is_telemetry or same_sensors)
    proved require kept_sensors

    same_plans =
      runs.all_changes(before.runs, (_, old_run, new_run) => old_run?.details == new_run?.details)
    kept_plans = tx.keeps_rule("only telemetry plans a run", is_telemetry or same_plans)
    proved require kept_plans
  }

  // A release also tests this on the rows that it starts with, each of which then counts as new.
  fn invariants(before: State, after: State, edit checks: saved_state.Checks) {
    all_fit = after.runs.all_changes(before.runs, (_, old_run, new_run) => {
      old_run?.fits() == false or new_run?.fits() != false
    })

    kept_capacity = checks.keeps_rule("what's approved never exceeds the capacity", all_fit)
    proved require kept_capacity
  }
}

// ## Changing rows

pub fn State.set_name(edit self, id: Str, name: UserName) { @names.put(id, name) }
pub fn State.remove_name(edit self, id: Str) { @names.remove(id) }
pub fn State.put_sensor(edit self, id: Str, take saved: Sensor) { @sensors.put(id, saved) }
pub fn State.add_run(edit self, id: Str, take saved: Run) { @runs.insert(id, saved) }
pub fn State.put_run(edit self, id: Str, take saved: Run) { @runs.put(id, saved) }
pub fn State.remove_run(edit self, id: Str) { @runs.remove(id) }
