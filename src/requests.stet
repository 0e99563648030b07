// What someone does with their own requests.
import calls { Edit, Seen }
import server/backend { Staff, Tx, User }
import ../share/ask { Ask, Needs }
import ../share/logger { Need }
import ./desk { Entry }
import ./measuring
import ./run { Request, Run }
import ./state { State }

// A run is saved as one row, so this keeps one person from making it slow for the rest.
const most_per_person = 30

export mutation submit(user: User, edit db: State, edit tx: Tx, run_id: Text, wanted: Ask) -> Text {
  claim if succeeds {
    db.differs_only_in_request(old db, run_id, result)
      and (old db).saved_request(run_id, result) is none
      and db.saved_request(run_id, result)
        == Request { author_id: user.id, asked_at: tx.now, ask: wanted }
  }

  var saved = db.run_to_ask_of(user, run_id)
  check_can_be_sent(user, db, saved, wanted, tx.now)
  id = tx.new_id()
  saved.add(id, Request { author_id: user.id, asked_at: tx.now, ask: wanted })
  db.put_run(run_id, saved)
  id
}

// Sends a request for every standing rate, approves it and makes it High, all in one change. If
// there's no room, the approval fails, and so nothing is saved.
export mutation add_standing(staff: Staff, edit db: State, edit tx: Tx, run_id: Text) -> Text {
  claim if succeeds {
    db.differs_only_in_request(old db, run_id, result)
      and (old db).saved_request(run_id, result) is none
      and db.saved_request(run_id, result) is some(added)
      and added.author_id == old tx.user_id
      and added.status is :approved
      and added.priority is :high
      and added.ask.title == "Standing channels"
      and every need: Need { added.ask.needs.has(need) == (old db).is_standing(need) }
  }

  // A press needs something to be missing, and leaves nothing missing. So a second one is refused.
  claim if succeeds {
    (any need: Need { (old db).is_missing(run_id, need) })
      and every need: Need { not db.is_missing(run_id, need) }
  }

  claim if succeeds and (old db).saved_run(run_id) is some(before) {
    before.lock is none and not before.details.has_passed(tx.now)
  }

  // The harm: the new request overfills the logger, or the car can't record it.
  claim if succeeds {
    db.saved_run(run_id) is some(after) and not after.is_overfull()
  }

  claim if succeeds and db.saved_request(run_id, result) is some(added) {
    every need in added.ask.needs { db.can_record(need) }
  }

  user = User.of_staff(staff)
  var saved = db.run_to_manage(staff, run_id)
  standing = db.standing_channels(user)
  missing = saved.missing(standing)
  if missing.is_empty() {
    fail calls.invalid("No standing channel is missing from this run.")
  }

  prove db.is_missing(run_id, missing[0])
  needs = Needs.of(standing) else panic("one request can ask for every standing rate")
  wanted = Ask { title: "Standing channels", needs }
  check_can_be_sent(user, db, saved, wanted, tx.now)
  id = tx.new_id()
  saved.add(id, Request { author_id: tx.user_id, asked_at: tx.now, ask: wanted, priority: :high })
  saved.approve([id])
  prove every need: Need {
    saved.requests[id].ask.needs.has(need) == db.is_standing(need)
  }

  prove every need in saved.requests[id].ask.needs { db.can_record(need) }
  prove every need: Need {
    if db.is_standing(need) { saved.granted().has(need) }
  }

  db.put_run(run_id, saved)
  id
}

// Puts the request back in the queue, even if it had been deferred, declined or withdrawn.
export mutation revise(
  user: User,
  edit db: State,
  edit tx: Tx,
  run_id: Text,
  id: Text,
  change: Edit<Ask>,
) -> Ask {
  claim if succeeds {
    db.differs_only_in_request(old db, run_id, id)
      and (old db).saved_request(run_id, id) is some(was)
      and db.saved_request(run_id, id) == was.as_revised(result)
  }

  var saved = db.run_to_ask_of(user, run_id)
  request = state.own_request(user, saved, id, :revise)
  wanted = change.over(request.ask)
  check_day_has_not_passed(saved, tx.now)
  measuring.check_needs(user, db, wanted.needs)
  saved.revise(id, wanted)
  db.put_run(run_id, saved)
  wanted
}

export mutation withdraw(user: User, edit db: State, run_id: Text, seen: Seen<Entry>) {
  // Until the lock, its author can always give a request's room back.
  claim succeeds
    == ((old db).saved_run(run_id) is some(before)
      and before.lock is none
      and before.requests.get(seen.value.id)?.author_id == user.id
      and seen.value.is_current(old db, run_id)
      and seen.value.status is :waiting | :approved | :deferred)
  claim if succeeds { seen.value.was_left_out(old db, db, run_id, :withdrawn, "") }

  id = seen.value.id
  var saved = db.run_to_ask_of(user, run_id)
  seen.check_unchanged(Entry(id, state.own_request(user, saved, id, :withdraw)))
  saved.leave_out(id, :withdrawn, "")
  db.put_run(run_id, saved)
}

// A request that doesn't fit is still accepted, since telemetry may make room for it.
fn check_can_be_sent(user: User, db: State, saved: Run, wanted: Ask, now: Moment) {
  claim if succeeds {
    every need in wanted.needs { db.can_record(need) }
  }

  check_day_has_not_passed(saved, now)
  measuring.check_needs(user, db, wanted.needs)
  if saved.requests.count((_, request) => request.author_id == user.id) >= most_per_person {
    fail calls.invalid(
      "You already have {most_per_person} requests on this run. Revise one of those instead."
    )
  }
}

fn check_day_has_not_passed(saved: Run, now: Moment) {
  if saved.details.has_passed(now) {
    fail calls.invalid("This run's day has passed, so it takes no more requests.")
  }
}
