// What the server saves, and the rules that it follows. Rows are held in memory, and each change is
// synced to a log on disk before the reply is sent.
part access, indexes

import calls
import unicode
import server/backend { Staff, User }
import server/members
import server/saved_state
import server/store
import ../share/ask { RequestAction, Status }
import ../share/logger { Need }
import ../share/run_details { Phase }
import ../share/sensor { SensorDetails, most_standing }
import ./roles { Role }
import ./run { Request, Run, most_requests }

// A form shows the message that follows each `where`.
pub type UserName = Text
  where not it.is_blank() and it.char_count() <= 100, "Enter a name of up to 100 characters."

pub data Sensor { details: SensorDetails, is_retired: Bool = false }

pub type State {
  // By user id. Show these to others, and not email addresses.
  names: store.Table<Text, UserName> = store.Table(),
  sensors: store.Table<Text, Sensor, store.InMemory, SensorIndexes> = store.Table(),  // by id
  runs: store.Table<Text, Run, store.InMemory, RunIndexes> = store.Table(),           // by id

  // By the id of each invitee who hasn't accepted, the id of whoever last sent their invitation.
  // One that was sent before senders were saved has no row.
  senders: store.Table<Text, Text> = store.Table(),
}

pub State is store.Tables

pub const database = saved_state.Database<State>.new()

// Users sign in with an email address that they've shown is theirs. Their session is in a cookie.
pub const store_options: saved_state.Options = saved_state.Options {
  members: members.Options {
    token_transport: :cookie,
    names: :confirmed_emails,
    // So that an admin who leaves can be removed by another. Any admin can then demote or disable
    // the rest, so say that in your README.
    top_role: Role.admin.rank(),
  },
}

pub State is saved_state.Stored {
  keeps_members = true
  keeps_jobs = true
  staff_role = Role.telemetry.rank()  // The lowest rank for an export that takes `Staff`.

  // This runs after every change, whichever mutation, job or sign-up made it. If a rule is broken,
  // nothing is saved.
  fn rules(before: State, after: State, edit tx: saved_state.Tx) {
    State { names, sensors, runs, senders } = after

    only_own_name = names.all_changes(before.names, (member_id, _, _) => member_id == tx.user_id)
    tx.guard_rule(
      "only staff can set someone else's name",
      only_own_name or tx.role >= Role.telemetry.rank(),
    )

    senders_may_send = may_all_be_sent(senders, before.senders, tx.members)
    tx.guard_rule("an invitation ends when its sender loses the right to send it", senders_may_send)

    is_staff = tx.role >= Role.telemetry.rank()
    same_sensors = sensors.all_changes(before.sensors, (_, _, _) => false)
    kept_sensors = tx.keeps_rule("only telemetry changes the sensors", is_staff or same_sensors)
    proved require kept_sensors

    names_differ = sensors.all_new_values(
      before.sensors,
      saved => saved.details.name,
      name => sensors.count_by(it => it.name, name_as_read(name)) == 1,
    )
    tx.guard_rule("no sensor is given a name that reads the same as another's", names_differ)

    keeps_meaning = sensors.all_changes(before.sensors, (id, old_sensor, new_sensor) => {
      was = old_sensor else return true
      not after.is_asked_for(id) or new_sensor?.details.name == was.details.name
    })

    kept_meaning = tx.keeps_rule("a sensor that's asked for keeps its name", keeps_meaning)
    proved require kept_meaning

    // The same, without trusting the index.
    if not tx.skips_proof {
      proved require after.keeps_named_sensors(before)
    }

    same_plans = runs.all_changes(
      before.runs,
      (_, old_run, new_run) => old_run?.details == new_run?.details
        and old_run?.lock == new_run?.lock,
    )
    kept_plans = tx.keeps_rule("only telemetry plans or locks a run", is_staff or same_plans)
    proved require kept_plans

    by_the_right_people = runs.all_changes(before.runs, (_, old_run, new_run) => {
      changed = new_run else return true
      changed.requests.all((id, request) => {
        is_author = request.author_id == tx.user_id
        if old_run is some(earlier) and earlier.requests.get(id) is some(was) {
          may_change(was, request, is_author, is_staff)
        } else if request.status is :waiting {
          is_author and request.priority is :normal
        } else {
          is_author and is_staff and after.is_standing_request(request)
        }
      })
    })

    kept_requests = tx.keeps_rule(
      "only its author words a request, and only telemetry decides it",
      by_the_right_people,
    )
    proved require kept_requests

    // A request that has been made stands, even if one of its sensors is retired or slowed later.
    asks_are_possible = runs.all_changes(before.runs, (_, old_run, new_run) => {
      changed = new_run else return true
      changed.requests.all((id, request) => {
        (old_run is some(earlier) and earlier.requests.get(id)?.ask == request.ask)
          or after.can_measure(request.ask.needs)
      })
    })

    kept_asks = tx.keeps_rule("nobody asks for what the car can't measure", asks_are_possible)
    proved require kept_asks

    // An approval stands too, but then it holds up the lock.
    approvals_are_possible = runs.all_changes(before.runs, (_, old_run, new_run) => {
      changed = new_run else return true
      changed.requests.all((id, request) => {
        request.status is not :approved
          or (old_run is some(earlier) and earlier.requests.get(id)?.status == :approved)
          or after.can_measure(request.ask.needs)
      })
    })

    kept_approvals =
      tx.keeps_rule("nothing is approved that the car can't measure", approvals_are_possible)
    proved require kept_approvals

    lists_are_possible = runs.all_changes(before.runs, (_, _, new_run) => {
      changed = new_run else return true
      changed.lock is none or changed.requests.all((_, request) => {
        request.status is not :approved or after.can_measure(request.ask.needs)
      })
    })

    kept_lists = tx.keeps_rule("a list is locked only if the car can record it", lists_are_possible)
    proved require kept_lists

    none_erased = runs.all_changes(before.runs, (_, old_run, new_run) => {
      earlier = old_run else return true
      earlier.requests.all((id, _) => new_run is some(changed) and changed.requests.has(id))
    })

    kept_none_erased = tx.keeps_rule("no request is erased", none_erased)
    proved require kept_none_erased

    // This isn't an invariant, since an earlier release may have saved a run with more.
    none_too_long = runs.all_changes(before.runs, (_, old_run, new_run) => {
      changed = new_run else return true
      changed.requests.size <= max(most_requests, old_run?.requests.size else 0)
    })

    kept_length = tx.keeps_rule("a run takes no more requests than can be locked", none_too_long)
    proved require kept_length

    locks_are_final = runs.all_changes(before.runs, (_, old_run, new_run) => {
      old_run?.lock is none and (new_run?.lock is none or new_run?.has_waiting() == false)
    })

    kept_locks =
      tx.keeps_rule("a locked run never changes, and has nothing waiting", locks_are_final)
    proved require kept_locks
  }

  // A release also tests this on the rows that it starts with, each of which then counts as new.
  fn invariants(before: State, after: State, edit checks: saved_state.Checks) {
    rates_are_possible = after.sensors.all_new_values(
      before.sensors,
      saved => saved.details,
      details => (details.standing_rate else 1) <= details.top_rate,
    )
    kept_rates =
      checks.keeps_rule("no standing rate is above its sensor's top rate", rates_are_possible)
    proved require kept_rates

    few_enough = after.sensors.all_new_values(
      before.sensors,
      saved => saved.details.standing_rate,
      rate => rate is none or after.standing_count() <= most_standing,
    )
    kept_count = checks.keeps_rule("one request can ask for every standing rate", few_enough)
    proved require kept_count

    all_fit = after.runs.all_changes(before.runs, (_, old_run, new_run) => {
      old_run?.fits() == false or new_run?.fits() != false
    })

    kept_capacity = checks.keeps_rule("what's approved never exceeds the capacity", all_fit)
    proved require kept_capacity

    // The rule above trusts `fits`, and lets a run stay overfull. This says that none ever is.
    guard_first_runs(before, after, edit checks)
    proved require if before.has_no_overfull_run() and checks.have_passed() {
      after.has_no_overfull_run()
    }
  }
}

fn guard_first_runs(before: State, after: State, edit checks: saved_state.Checks) {
  claim if checks.have_passed() and before.runs.size() == 0 { after.has_no_overfull_run() }

  starts_well = before.runs.size() > 0 or after.all_runs_fit()
  checks.guard_rule("the runs that a release starts with all fit", starts_well)
}

// Members aren't in a State, so this looks at every open invitation. Roles are compared when it's
// sent and when its sender's role is set, since an admin may promote anyone's invitee.
fn may_all_be_sent(
  senders: store.Table<Text, Text>,
  earlier: store.Table<Text, Text>,
  team: members.Members,
) -> Bool {
  for invitee_id, sender_id in senders.all().to_map() {
    invitee = team.get(invitee_id) else return false
    sender = team.get(sender_id) else return false
    if not invitee.invited or sender.disabled { return false }

    must_compare =
      earlier.get(invitee_id) != sender_id or team.new_roles().any(given => given.id == sender_id)
    may_invite = roles.with_rank(sender.role).may_invite(roles.with_rank(invitee.role))
    if must_compare and not may_invite { return false }
  }

  true
}

// Only the rules use this, so that a slip in a mutation's own check can't change them too.
fn State.can_measure(self, needs: [Need]) -> Bool {
  needs.all(need => {
    @sensors.get(need.sensor_id) is some(fitted)
      and not fitted.is_retired
      and need.rate <= fitted.details.top_rate
  })
}

// The only request that needn't start as waiting and Normal. Only the rules use this too.
fn State.is_standing_request(self, request: Request) -> Bool {
  request.status is :approved
    and request.priority is :high
    and request.ask.title == "Standing channels"
    and @are_the_standing_rates(request.ask.needs)
}

fn State.are_the_standing_rates(self, needs: [Need]) -> Bool {
  claim result == every need: Need { needs.has(need) == @is_standing(need) }

  on_the_car = @sensors.all().to_map().filter((_, fitted) => not fitted.is_retired)
  needs.all(need => on_the_car.get(need.sensor_id)?.details.standing_rate == need.rate)
    and on_the_car.all((sensor_id, fitted) => {
      rate = fitted.details.standing_rate else return true
      needs.has(Need { sensor_id, rate })
    })
}

spec fn State.keeps_named_sensors(self, before: State) -> Bool {
  every id: Text {
    if @has_request_for(id) and before.sensors.row(id) is some(was) {
      @sensors.row(id) is some(now) and now.details.name == was.details.name
    }
  }
}

spec fn State.has_no_overfull_run(self) -> Bool {
  every id: Text {
    if @runs.row(id) is some(saved) { not saved.is_overfull() }
  }
}

fn State.all_runs_fit(self) -> Bool {
  claim if result { @has_no_overfull_run() }

  for saved in @runs.all().values() {
    if not saved.fits() { return false }
  }

  true
}

pub proof fn a_new_server_has_no_overfull_run() { claim State {}.has_no_overfull_run() }

// Only a waiting request can have new words, so what's approved is always what was asked for. And
// what's High is always what telemetry ranked.
fn may_change(was: Request, now: Request, is_author: Bool, is_staff: Bool) -> Bool {
  if now == was { return true }
  if now.author_id != was.author_id { return false }
  may_decide = is_staff and was.status is not :withdrawn
  if may_decide and now == Request { ..was, priority: now.priority } { return true }

  is_same_request = now.ask == was.ask and now.priority == was.priority
  match now.status {
    :waiting => is_author
      and was.status is not :approved
      and (was.priority, now.priority) is (:high | :normal, :normal) | (:low, :low)
    :withdrawn => is_author and is_same_request
    :approved | :deferred | :declined => may_decide and is_same_request
  }
}

// ## Changing rows

pub fn State.set_name(edit self, id: Str, name: UserName) { @names.put(id, name) }
pub fn State.remove_name(edit self, id: Str) { @names.remove(id) }
pub fn State.set_sender(edit self, id: Str, sender_id: Str) { @senders.put(id, sender_id) }
pub fn State.remove_sender(edit self, id: Str) { @senders.remove(id) }
pub fn State.add_sensor(edit self, id: Str, take saved: Sensor) { @sensors.insert(id, saved) }
pub fn State.put_sensor(edit self, id: Str, take saved: Sensor) { @sensors.put(id, saved) }
pub fn State.add_run(edit self, id: Str, take saved: Run) { @runs.insert(id, saved) }
pub fn State.put_run(edit self, id: Str, take saved: Run) { @runs.put(id, saved) }
pub fn State.remove_run(edit self, id: Str) { @runs.remove(id) }
