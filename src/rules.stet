// How the saved rows may change, with one function for each rule. `State.rules` calls them all.
//
// `guard_rule` tests a rule before each save. So does `keeps_rule`, and the `proved require` that
// follows it has the prover show that no mutation can break the rule.
part of state

// ## People

fn only_staff_name_others(before: State, after: State, edit tx: saved_state.Tx) {
  is_own_name = after.names.all_changes(before.names, (member_id, _, _) => member_id == tx.user_id)
  tx.guard_rule("only staff can set someone else's name", is_own_name or is_by_staff(tx))
}

fn invitations_end_with_the_right_to_send(before: State, after: State, edit tx: saved_state.Tx) {
  holds = may_all_be_sent(after.senders, before.senders, tx.members)
  tx.guard_rule("an invitation ends when its sender loses the right to send it", holds)
}

// Members aren't in a State, so this looks at every open invitation. Roles are compared when it's
// sent and when its sender's role is set, since an admin may promote anyone's invitee.
fn may_all_be_sent(
  senders: store.Table<Text, Text>,
  earlier: store.Table<Text, Text>,
  team: members.Members,
) -> Bool {
  for invitee_id, sender_id in senders.all().to_map() {
    invitee = team.get(invitee_id) else return false
    sender = team.get(sender_id) else return false
    if not invitee.invited or sender.disabled { return false }

    must_compare =
      earlier.get(invitee_id) != sender_id or team.new_roles().any(given => given.id == sender_id)
    may_invite = roles.with_rank(sender.role).may_invite(roles.with_rank(invitee.role))
    if must_compare and not may_invite { return false }
  }

  true
}

// ## Sensors

fn only_staff_change_sensors(before: State, after: State, edit tx: saved_state.Tx) {
  are_unchanged = after.sensors.all_changes(before.sensors, (_, _, _) => false)
  kept = tx.keeps_rule("only telemetry changes the sensors", is_by_staff(tx) or are_unchanged)
  proved require kept
}

fn sensor_names_read_differently(before: State, after: State, edit tx: saved_state.Tx) {
  holds = after.sensors.all_new_values(
    before.sensors,
    saved => saved.details.name,
    name => after.sensors.count_by(it => it.name, name_as_read(name)) == 1,
  )
  tx.guard_rule("no sensor is given a name that reads the same as another's", holds)
}

fn asked_for_sensors_keep_their_names(before: State, after: State, edit tx: saved_state.Tx) {
  holds = after.sensors.all_changes(before.sensors, (id, old_sensor, new_sensor) => {
    was = old_sensor else return true
    not after.is_asked_for(id) or new_sensor?.details.name == was.details.name
  })

  kept = tx.keeps_rule("a sensor that's asked for keeps its name", holds)
  proved require kept

  // That trusts the index of runs by sensor, so this says the same of the requests themselves.
  // `skips_proof` is set by the tests that break a rule on purpose, for which this would be false.
  // `keeps_rule` allows for that by itself.
  if not tx.skips_proof {
    proved require after.keeps_named_sensors(before)
  }
}

spec fn State.keeps_named_sensors(self, before: State) -> Bool {
  every id: Text {
    if @has_request_for(id) and before.sensors.row(id) is some(was) {
      @sensors.row(id) is some(now) and now.details.name == was.details.name
    }
  }
}

// ## Who may change a run or a request

fn only_staff_plan_or_lock(before: State, after: State, edit tx: saved_state.Tx) {
  are_unchanged = after.runs.all_changes(
    before.runs,
    (_, old_run, new_run) => old_run?.details == new_run?.details
      and old_run?.lock == new_run?.lock,
  )
  kept = tx.keeps_rule("only telemetry plans or locks a run", is_by_staff(tx) or are_unchanged)
  proved require kept
}

fn authors_word_and_staff_decide(before: State, after: State, edit tx: saved_state.Tx) {
  is_staff = is_by_staff(tx)
  holds = all_requests_of_changed_runs(before, after, (old_request, request) => {
    is_author = request.author_id == tx.user_id
    if old_request is some(was) {
      may_change(was, request, is_author, is_staff)
    } else if request.status is :waiting {
      is_author and request.priority is :normal
    } else {
      is_author and is_staff and after.is_standing_request(request)
    }
  })

  kept = tx.keeps_rule("only its author words a request, and only telemetry decides it", holds)
  proved require kept
}

// Only a waiting request can have new words, so what's approved is always what was asked for. And
// what's High is always what telemetry ranked.
fn may_change(was: Request, now: Request, is_author: Bool, is_staff: Bool) -> Bool {
  if now == was { return true }
  if now.author_id != was.author_id { return false }
  may_decide = is_staff and was.status is not :withdrawn
  if may_decide and now == Request { ..was, priority: now.priority } { return true }

  is_same_request = now.ask == was.ask and now.priority == was.priority
  match now.status {
    :waiting => is_author
      and was.status is not :approved
      and (was.priority, now.priority) is (:high | :normal, :normal) | (:low, :low)
    :withdrawn => is_author and is_same_request
    :approved | :deferred | :declined => may_decide and is_same_request
  }
}

// The only request that needn't start as waiting and Normal.
fn State.is_standing_request(self, request: Request) -> Bool {
  request.status is :approved
    and request.priority is :high
    and request.ask.title == "Standing channels"
    and @are_the_standing_rates(request.ask.needs)
}

fn State.are_the_standing_rates(self, needs: [Need]) -> Bool {
  claim result == every need: Need { needs.has(need) == @is_standing(need) }

  on_the_car = @sensors.all().to_map().filter((_, fitted) => not fitted.is_retired)
  needs.all(need => on_the_car.get(need.sensor_id)?.details.standing_rate == need.rate)
    and on_the_car.all((sensor_id, fitted) => {
      rate = fitted.details.standing_rate else return true
      needs.has(Need { sensor_id, rate })
    })
}

// ## What the car can measure

// A request that has been made stands, even if one of its sensors is retired or slowed later.
fn new_asks_are_measurable(before: State, after: State, edit tx: saved_state.Tx) {
  holds = all_requests_of_changed_runs(before, after, (old_request, request) => {
    old_request?.ask == request.ask or after.can_measure(request.ask.needs)
  })

  kept = tx.keeps_rule("nobody asks for what the car can't measure", holds)
  proved require kept
}

// An approval stands too, but then it holds up the lock.
fn new_approvals_are_measurable(before: State, after: State, edit tx: saved_state.Tx) {
  holds = all_requests_of_changed_runs(before, after, (old_request, request) => {
    request.status is not :approved
      or old_request?.status == :approved
      or after.can_measure(request.ask.needs)
  })

  kept = tx.keeps_rule("nothing is approved that the car can't measure", holds)
  proved require kept
}

fn locked_lists_are_measurable(before: State, after: State, edit tx: saved_state.Tx) {
  holds = after.runs.all_changes(before.runs, (_, _, new_run) => {
    changed = new_run else return true
    changed.lock is none or changed.requests.all((_, request) => {
      request.status is not :approved or after.can_measure(request.ask.needs)
    })
  })

  kept = tx.keeps_rule("a list is locked only if the car can record it", holds)
  proved require kept
}

// ## The record

fn requests_are_never_erased(before: State, after: State, edit tx: saved_state.Tx) {
  holds = after.runs.all_changes(before.runs, (_, old_run, new_run) => {
    earlier = old_run else return true
    earlier.requests.all((id, _) => new_run is some(changed) and changed.requests.has(id))
  })

  kept = tx.keeps_rule("no request is erased", holds)
  proved require kept
}

// This isn't an invariant, since an earlier release may have saved a run with more.
fn full_runs_take_no_more_requests(before: State, after: State, edit tx: saved_state.Tx) {
  holds = after.runs.all_changes(before.runs, (_, old_run, new_run) => {
    changed = new_run else return true
    changed.requests.size <= max(most_requests, old_run?.requests.size else 0)
  })

  kept = tx.keeps_rule("a run takes no more requests than can be locked", holds)
  proved require kept
}

fn locks_are_final(before: State, after: State, edit tx: saved_state.Tx) {
  holds = after.runs.all_changes(before.runs, (_, old_run, new_run) => {
    old_run?.lock is none and (new_run?.lock is none or new_run?.has_waiting() == false)
  })

  kept = tx.keeps_rule("a locked run never changes, and has nothing waiting", holds)
  proved require kept
}

// ## What several rules share
// Only the rules use these, so that a slip in a mutation's own check can't change the rules too.

fn is_by_staff(tx: saved_state.Tx) -> Bool { tx.role >= Role.telemetry.rank() }

fn State.can_measure(self, needs: [Need]) -> Bool {
  needs.all(need => {
    @sensors.get(need.sensor_id) is some(fitted)
      and not fitted.is_retired
      and need.rate <= fitted.details.top_rate
  })
}

// `holds` is given each request as it was, or none if it's new, and then as it is.
fn all_requests_of_changed_runs(
  before: State,
  after: State,
  holds: fn(read Request?, Request) -> Bool,
) -> Bool {
  after.runs.all_changes(before.runs, (_, old_run, new_run) => {
    changed = new_run else return true
    changed.requests.all((id, request) => holds(old_run?.requests.get(id), request))
  })
}
