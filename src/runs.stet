// Planning practice runs.
import calls { Edit, Seen }
import server/backend { Now, Staff, Tx, User }
import ../share/run_details { Phase, RunDetails }
import ./run { Run }
import ./state { State }

pub data RunSummary {
  key id: Text,
  details: RunDetails,
  phase: Phase,
  load: Int,
  waiting_count: Int,
  approved_count: Int,
}

pub fn RunSummary.new(id: Str, saved: Run, now: Moment) -> RunSummary {
  claim result.details == saved.details and result.load == saved.granted_load()

  RunSummary {
    id,
    details: saved.details,
    phase: saved.phase(now),
    load: saved.load(),
    waiting_count: saved.requests.count((_, request) => request.status is :waiting),
    approved_count: saved.requests.count((_, request) => request.status is :approved),
  }
}

// Gives the earliest first. Runs on one day are in the order that they were planned.
export query list(user: User, db: State, now: Now) -> List<RunSummary> {
  summaries = db.all_runs(user).map((id, saved) => RunSummary(id, saved, now))
  summaries.sorted_by(summary => summary.details.day)
}

export mutation plan(_: Staff, edit db: State, edit tx: Tx, details: RunDetails) -> Text {
  check_day(details, tx.now)
  id = tx.new_id()
  db.add_run(id, Run { details })
  id
}

export mutation update(
  staff: Staff,
  edit db: State,
  now: Now,
  id: Text,
  change: Edit<RunDetails>,
) -> RunDetails {
  var saved = db.run_to_manage(staff, id)
  details = change.over(saved.details)
  if details.day != saved.details.day { check_day(details, now) }
  saved.set_details(details)
  db.put_run(id, saved)
  details
}

export mutation delete(staff: Staff, edit db: State, id: Text, seen: Seen<RunDetails>) {
  saved = db.run_to_manage(staff, id)
  seen.check_unchanged(saved.details)
  if not saved.requests.is_empty() {
    fail calls.invalid("This run has requests, so it can't be deleted.")
  }

  db.remove_run(id)
}

fn check_day(details: RunDetails, now: Moment) {
  if details.has_passed(now) { fail calls.invalid("That day has passed.", field: "day") }
}
