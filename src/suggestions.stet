// The swap that would lead to a run's best list. Asking for it saves nothing.
import server/backend { Staff, User }
import ./best_list { Candidate }
import ./desk { Entry }
import ./measuring { is_measurable }
import ./run { Request, Run }
import ./state { State }

// `ticks` is empty if there's nothing to change.
pub data Suggestion { ticks: List<Entry>, is_surely_best: Bool }

export query get(staff: Staff, db: State, run_id: Text) -> Suggestion {
  claim if succeeds {
    every entry in result.ticks {
      entry.is_current(db, run_id) and entry.status is :waiting | :approved
    }
  }

  // The harm: the list that it leads to is too much for the logger, or the car can't record it.
  claim if succeeds {
    ticked = result.ticks.map(entry => entry.id)
    db.saved_run(run_id) is some(saved)
      and saved.lock is none
      and saved.load_after_swap(ticked) <= saved.details.capacity
      and every need in saved.granted_after_swap(ticked) { db.can_record(need) }
  }

  saved = db.run_to_manage(staff, run_id)
  candidates = candidate_ids(User.of_staff(staff), db, saved)
  ticks = ticks_for(saved, best_of(saved, candidates))

  // The search has its own arithmetic, which isn't proved.
  ids = ticks.map(entry => entry.id)
  if not saved.with_swapped(ids).fits() { panic("the search overfilled the logger") }
  Suggestion { ticks, is_surely_best: candidates.size <= best_list.most_searched }
}

// The waiting and approved requests that the car can measure, oldest first.
fn candidate_ids(user: User, db: State, saved: Run) -> List<Text> {
  claim if succeeds {
    every id in result {
      saved.requests.get(id) is some(request)
        and request.status is :waiting | :approved
        and every need in request.ask.needs { db.can_record(need) }
    }
  }

  var ids = List<Text>()
  for id, request in saved.requests {
    invariant every chosen in ids {
      saved.requests.get(chosen)?.status is some(:waiting | :approved)
    }

    if request.status is :waiting | :approved and is_measurable(user, db, request.ask.needs) {
      ids.push(id)
    }
  }

  ids.sorted_by(id => saved.requests[id].asked_at)
}

fn best_of(saved: Run, ids: [Text]) -> List<Text> {
  claim every id in result { ids.has(id) }

  is_on = best_list.choose(ids.map(id => candidate(saved.requests[id])), saved.details.capacity)
  var chosen = List<Text>()
  for at, id in ids {
    if is_on[at] { chosen.push(id) }
  }

  chosen
}

fn candidate(request: Request) -> Candidate {
  Candidate {
    needs: request.ask.needs,
    priority: request.priority,
    is_approved: request.status is :approved,
  }
}

// The ticks that would leave just these requests approved.
fn ticks_for(saved: Run, chosen: [Text]) -> List<Entry> {
  claim every entry in result {
    saved.requests.get(entry.id) is some(request) and entry == Entry(entry.id, request)
  }

  claim every id, request in saved.requests {
    result.map(entry => entry.id).has(id) == (chosen.has(id) != (request.status is :approved))
  }

  entries = saved.requests.map((id, request) => Entry(id, request))
  entries.filter(entry => chosen.has(entry.id) != (entry.status is :approved))
}
