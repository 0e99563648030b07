// Whether the car can measure what's asked for. Every query and mutation finds that out here, by
// way of `obstacle`. The store's rules have their own test, so that one slip can't change both.
import calls
import server/backend { Staff, User }
import ../share/logger { Need }
import ../share/sensor { Obstacle }
import ./desk { Entry }
import ./state { State }

// Fails if there's no such sensor.
fn obstacle(user: User, db: State, need: Need) -> Obstacle? {
  claim (succeeds and result is none) == db.can_record(need)

  fitted = db.sensor(user, need.sensor_id)
  fitted.details.obstacle(fitted.is_retired, need.rate)
}

pub fn is_measurable(user: User, db: State, needs: [Need]) -> Bool {
  claim if succeeds {
    result == every need in needs { db.can_record(need) }
  }

  needs.all(need => obstacle(user, db, need) is none)
}

// Refuses what someone is asking for, with the first reason.
pub fn check_needs(user: User, db: State, needs: [Need]) {
  claim succeeds == every need in needs { db.can_record(need) }

  for need in needs {
    if obstacle(user, db, need) is some(found) { fail calls.invalid(found.reason) }
  }
}

// A refusal that named thousands couldn't be read.
const most_reasons_given = 5

// Refuses a decision on requests whose sensors have been retired or slowed since they were made.
// The reasons follow `refusal`, and each names its request.
pub fn check_entries(staff: Staff, db: State, entries: [Entry], refusal: Str) {
  claim succeeds == are_measurable(db, entries)

  user = User.of_staff(staff)
  var reasons = List<Text>()
  for entry in entries {
    for need in entry.ask.needs {
      if obstacle(user, db, need) is some(found) {
        reasons.push("In “{entry.ask.title}”, {found.reason}")
      }
    }
  }

  if reasons.is_empty() { return }
  if reasons.size > most_reasons_given {
    rest = reasons.size - most_reasons_given
    reasons.truncate(most_reasons_given)
    reasons.push("The cards show {rest.with_commas()} more.")
  }

  fail calls.invalid("{refusal} {reasons.join(" ")}")
}

pub spec fn are_measurable(db: State, entries: [Entry]) -> Bool {
  every entry in entries {
    every need in entry.ask.needs { db.can_record(need) }
  }
}
