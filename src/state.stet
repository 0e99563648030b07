// What the server saves, and a list of the rules that it follows. Rows are held in memory, and each
// change is synced to a log on disk before the reply is sent.
part access, indexes, invariants, rules

import calls
import unicode
import server/backend { Staff, User }
import server/members
import server/saved_state
import server/store
import ../share/ask { RequestAction, Status }
import ../share/logger { Need }
import ../share/run_details { Phase }
import ../share/sensor { SensorDetails, most_standing }
import ./roles { Role }
import ./run { Request, Run, most_requests }

// A form shows the message that follows each `where`.
pub type UserName = Text
  where not it.is_blank() and it.char_count() <= 100, "Enter a name of up to 100 characters."

pub data Sensor { details: SensorDetails, is_retired: Bool = false }

pub type State {
  // By user id. Show these to others, and not email addresses.
  names: store.Table<Text, UserName> = store.Table(),
  sensors: store.Table<Text, Sensor, store.InMemory, SensorIndexes> = store.Table(),  // by id
  runs: store.Table<Text, Run, store.InMemory, RunIndexes> = store.Table(),           // by id

  // By the id of each invitee who hasn't accepted, the id of whoever last sent their invitation.
  // One that was sent before senders were saved has no row.
  senders: store.Table<Text, Text> = store.Table(),
}

pub State is store.Tables

pub const database = saved_state.Database<State>.new()

// Users sign in with an email address that they've shown is theirs. Their session is in a cookie.
pub const store_options: saved_state.Options = saved_state.Options {
  members: members.Options {
    token_transport: :cookie,
    names: :confirmed_emails,
    // So that an admin who leaves can be removed by another. Any admin can then demote or disable
    // the rest, so say that in your README.
    top_role: Role.admin.rank(),
  },
}

pub State is saved_state.Stored {
  keeps_members = true
  keeps_jobs = true
  staff_role = Role.telemetry.rank()  // The lowest rank for an export that takes `Staff`.

  // This runs after every change, whichever mutation, job or sign-up made it. If a rule is broken,
  // nothing is saved. Each is a function in rules.stet.
  fn rules(before: State, after: State, edit tx: saved_state.Tx) {
    State { names: _, sensors: _, runs: _, senders: _ } = after  // A new table needs rules too.

    only_staff_name_others(before, after, edit tx)
    invitations_end_with_the_right_to_send(before, after, edit tx)
    only_staff_change_sensors(before, after, edit tx)
    sensor_names_read_differently(before, after, edit tx)
    asked_for_sensors_keep_their_names(before, after, edit tx)
    only_staff_plan_or_lock(before, after, edit tx)
    authors_word_and_staff_decide(before, after, edit tx)
    new_asks_are_measurable(before, after, edit tx)
    new_approvals_are_measurable(before, after, edit tx)
    locked_lists_are_measurable(before, after, edit tx)
    requests_are_never_erased(before, after, edit tx)
    full_runs_take_no_more_requests(before, after, edit tx)
    locks_are_final(before, after, edit tx)

    // Only a function that has such a line passes its helpers' on, for each mutation to prove.
    proved require true
  }

  // A release also tests these on the rows that it starts with, each of which then counts as new.
  // Each is a function in invariants.stet.
  fn invariants(before: State, after: State, edit checks: saved_state.Checks) {
    standing_rates_are_within_top_rates(before, after, edit checks)
    standing_rates_fit_in_one_request(before, after, edit checks)
    approvals_never_exceed_capacity(before, after, edit checks)
    proved require true  // as in `rules`
  }
}

// ## Changing rows

pub fn State.set_name(edit self, id: Str, name: UserName) { @names.put(id, name) }
pub fn State.remove_name(edit self, id: Str) { @names.remove(id) }
pub fn State.set_sender(edit self, id: Str, sender_id: Str) { @senders.put(id, sender_id) }
pub fn State.remove_sender(edit self, id: Str) { @senders.remove(id) }
pub fn State.add_sensor(edit self, id: Str, take saved: Sensor) { @sensors.insert(id, saved) }
pub fn State.put_sensor(edit self, id: Str, take saved: Sensor) { @sensors.put(id, saved) }
pub fn State.add_run(edit self, id: Str, take saved: Run) { @runs.insert(id, saved) }
pub fn State.put_run(edit self, id: Str, take saved: Run) { @runs.put(id, saved) }
pub fn State.remove_run(edit self, id: Str) { @runs.remove(id) }
