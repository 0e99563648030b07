// What a telemetry engineer decides.
import calls { Seen }
import server/backend { Now, Staff }
import ../share/ask { Note, Priority, RequestAction }
import ../share/logger { Need }
import ../share/run_details { RunDetails }
import ./desk { Entry }
import ./measuring { are_measurable }
import ./run { Lock, Request, Run }
import ./state { State }

// Approves all of these requests, or none. Their cost is worked out again here, since the one that
// was on the screen may be out of date.
export mutation approve(staff: Staff, edit db: State, run_id: Text, seen: Seen<List<Entry>>) {
  claim if can_be_approved(old db, run_id, seen.value) { succeeds }
  claim if succeeds {
    every entry in seen.value { entry.is_current(old db, run_id) }
  }

  claim if succeeds {
    db.differs_only_in_run(old db, run_id)
      and (old db).saved_run(run_id) is some(before)
      and db.saved_run(run_id) is some(after)
      and after.is_after_approving(before, seen.value.map(entry => entry.id))
  }

  // The bar prices a batch as a swap that takes nothing off.
  claim if succeeds and (old db).saved_run(run_id) is some(before) {
    db.saved_run(run_id) is some(after)
      and after.granted_load() == before.load_after_swap(seen.value.map(entry => entry.id))
  }

  // A request is only changed if it was open to approval, and the car can measure it.
  claim if succeeds and db.saved_run(run_id) is some(after) {
    every id, request in after.requests {
      (old db).saved_request(run_id, id) is some(was)
        and (request == was
          or (was.status is :waiting | :deferred | :declined
            and request == Request { ..was, status: :approved, note: "" }
            and every need in request.ask.needs { db.can_record(need) }))
    }
  }

  var saved = db.run_to_manage(staff, run_id)
  ids = seen.value.map(entry => entry.id)
  check_chosen(ids)
  entries = ids.map(id => Entry(id, state.request_to_decide(staff, saved, id, :approve)))
  seen.check_unchanged(entries)
  measuring.check_entries(staff, db, entries, "That can't be approved.")
  prove every id in ids {
    saved.requests.get(id) is some(request) and request.status is :waiting | :deferred | :declined
  }

  saved.approve(ids)
  db.put_run(run_id, saved)
}

spec fn can_be_approved(db: State, run_id: Str, entries: [Entry]) -> Bool {
  saved = db.saved_run(run_id) else return false
  ids = entries.map(entry => entry.id)
  saved.lock is none
    and is_a_choice(ids)
    and (every entry in entries {
      entry.is_current(db, run_id) and entry.status is :waiting | :deferred | :declined
    })
    and are_measurable(db, entries)
    and logger.plain_load(saved.granted() + saved.asked_by(ids)) <= saved.details.capacity
}

// Takes off the requests that were seen approved, and puts on the others: all of them, or none.
export mutation swap(staff: Staff, edit db: State, run_id: Text, seen: Seen<List<Entry>>) {
  claim succeeds == can_be_swapped(old db, run_id, seen.value)
  claim if succeeds {
    ids = seen.value.map(entry => entry.id)
    db.differs_only_in_run(old db, run_id)
      and (old db).saved_run(run_id) is some(before)
      and db.saved_run(run_id) is some(after)
      and after.is_after_swapping(before, ids)
      and after.granted_load() == before.load_after_swap(ids)
  }

  // A request only goes on if it was open to approval, and the car can measure it.
  claim if succeeds and db.saved_run(run_id) is some(after) {
    every id, request in after.requests {
      (old db).saved_request(run_id, id) is some(was)
        and (request == was
          or (was.status is :approved
            and request == Request { ..was, status: :deferred, note: request.note })
          or (was.status is :waiting | :deferred | :declined
            and request == Request { ..was, status: :approved, note: "" }
            and every need in request.ask.needs { db.can_record(need) }))
    }
  }

  // The harm: someone loses their recording though nobody chose to take it off.
  claim if succeeds and (old db).saved_run(run_id) is some(before) {
    every id, was in before.requests {
      if was.status is :approved and not seen.value.has(Entry(id, was)) {
        db.saved_request(run_id, id) == was
      }
    }
  }

  var saved = db.run_to_manage(staff, run_id)
  ids = seen.value.map(entry => entry.id)
  check_chosen(ids)
  entries = seen.value.map(entry => ticked_entry(staff, saved, entry))
  seen.check_unchanged(entries)
  going_on = entries.filter(entry => entry.status is not :approved)
  measuring.check_entries(staff, db, going_on, "That swap can't be applied.")
  saved.swap(ids)
  db.put_run(run_id, saved)
}

// Returns the request as it now stands, if it's still open to what its tick meant.
fn ticked_entry(staff: Staff, saved: Run, seen: Entry) -> Entry {
  claim if succeeds {
    saved.requests.get(seen.id) is some(request)
      and result == Entry(seen.id, request)
      and request.status is not :withdrawn
  }

  claim if saved.requests.get(seen.id)?.status == seen.status and seen.status is not :withdrawn {
    succeeds
  }

  action: RequestAction = if seen.status is :approved { :defer } else { :approve }
  Entry(seen.id, state.request_to_decide(staff, saved, seen.id, action))
}

spec fn can_be_swapped(db: State, run_id: Str, entries: [Entry]) -> Bool {
  saved = db.saved_run(run_id) else return false
  ids = entries.map(entry => entry.id)
  saved.lock is none
    and is_a_choice(ids)
    and (every entry in entries {
      entry.is_current(db, run_id) and entry.status is not :withdrawn
    })
    and are_measurable(db, entries.filter(entry => entry.status is not :approved))
    and saved.load_after_swap(ids) <= saved.details.capacity
}

fn check_chosen(ids: [Text]) {
  claim succeeds == is_a_choice(ids)

  if ids.is_empty() or Set.of(ids).size != ids.size {
    fail calls.invalid("Choose at least one request, and each only once.")
  }
}

spec fn is_a_choice(ids: [Text]) -> Bool {
  ids.size > 0 and every i in 0..ids.size {
    every j in 0..i { ids[i] != ids[j] }
  }
}

export mutation defer(staff: Staff, edit db: State, run_id: Text, seen: Seen<Entry>, note: Note) {
  claim if succeeds { seen.value.was_left_out(old db, db, run_id, :deferred, note) }

  id = seen.value.id
  var saved = db.run_to_manage(staff, run_id)
  seen.check_unchanged(Entry(id, state.request_to_decide(staff, saved, id, :defer)))
  saved.leave_out(id, :deferred, note)
  db.put_run(run_id, saved)
}

export mutation decline(staff: Staff, edit db: State, run_id: Text, seen: Seen<Entry>, note: Note) {
  claim if succeeds { seen.value.was_left_out(old db, db, run_id, :declined, note) }

  id = seen.value.id
  var saved = db.run_to_manage(staff, run_id)
  seen.check_unchanged(Entry(id, state.request_to_decide(staff, saved, id, :decline)))
  if note.is_blank() {
    fail calls.invalid("Tell them why it's declined.", field: "note")
  }

  saved.leave_out(id, :declined, note)
  db.put_run(run_id, saved)
}

export mutation set_priority(
  staff: Staff,
  edit db: State,
  run_id: Text,
  seen: Seen<Entry>,
  priority: Priority,
) {
  claim succeeds
    == ((old db).saved_run(run_id) is some(before)
      and before.lock is none
      and seen.value.is_current(old db, run_id)
      and seen.value.status is not :withdrawn)
  claim if succeeds {
    db.differs_only_in_request(old db, run_id, seen.value.id)
      and (old db).saved_request(run_id, seen.value.id) is some(was)
      and db.saved_request(run_id, seen.value.id) == Request { ..was, priority }
  }

  id = seen.value.id
  var saved = db.run_to_manage(staff, run_id)
  seen.check_unchanged(Entry(id, state.request_to_decide(staff, saved, id, :prioritize)))
  saved.set_priority(id, priority)
  db.put_run(run_id, saved)
}

// All that a lock makes final. A request that has just arrived mustn't be deferred unread, and nor
// must one that a larger capacity has just made room for.
pub data WholeRun { details: RunDetails, entries: List<Entry> }

export mutation lock(staff: Staff, edit db: State, now: Now, run_id: Text, seen: Seen<WholeRun>) {
  claim if succeeds {
    db.differs_only_in_run(old db, run_id)
      and (old db).saved_run(run_id) is some(before)
      and db.saved_run(run_id) is some(after)
      and after.is_after_locking(before, Lock { user_id: staff.id, at: now })
  }

  // Nothing is made final unread.
  claim if succeeds and (old db).saved_run(run_id) is some(before) {
    seen.value.details == before.details and every id, request in before.requests {
      seen.value.entries.has(Entry {
        id,
        ask: request.ask,
        status: request.status,
        priority: request.priority,
      })
    }
  }

  // The harm: the list that goes on the car has a sensor that isn't there, or can't keep up.
  claim if succeeds and db.saved_run(run_id) is some(after) {
    every sensor_id, rate in after.channels() { db.can_record(Need { sensor_id, rate }) }
  }

  var saved = db.run_to_manage(staff, run_id)
  entries = saved.requests.map((id, request) => Entry(id, request))
  seen.check_unchanged(WholeRun { details: saved.details, entries })
  approved = entries.filter(entry => entry.status is :approved)
  refusal = "The car can't record this list, so it can't be locked."
  measuring.check_entries(staff, db, approved, refusal)
  saved.lock_list(Lock { user_id: staff.id, at: now })
  prove every need in saved.granted() { db.can_record(need) }
  db.put_run(run_id, saved)
}
