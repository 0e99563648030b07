// The swap that would lead to a run's best list. Asking for it saves nothing.
import server/backend { Staff }
import ./best_list { Candidate }
import ./desk { Entry }
import ./run { Request, Run }
import ./state { State }

// `ticks` is empty if there's nothing to change.
pub data Suggestion { ticks: List<Entry>, is_surely_best: Bool }

export query get(staff: Staff, db: State, run_id: Text) -> Suggestion {
  claim if succeeds {
    every entry in result.ticks {
      entry.is_current(db, run_id) and entry.status is :waiting | :approved
    }
  }

  // The harm: the list that it leads to is too much for the logger, or the car can't record it.
  claim if succeeds {
    ids = result.ticks.map(entry => entry.id)
    db.saved_run(run_id) is some(saved)
      and saved.lock is none
      and saved.load_after_swap(ids) <= saved.details.capacity
      and every need in saved.granted_after_swap(ids) { db.can_record(need) }
  }

  saved = db.run_to_manage(staff, run_id)
  candidates = candidate_ids(staff, db, saved)
  is_on =
    best_list.choose(candidates.map(id => candidate(saved.requests[id])), saved.details.capacity)
  ticks = saved.requests.map((id, request) => Entry(id, request)).filter(entry => {
    is_chosen = candidates.find(entry.id) is some(at) and is_on[at]
    is_chosen != (entry.status is :approved)
  })

  // The search has its own arithmetic, which isn't proved.
  if not saved.with_swapped(ticks.map(entry => entry.id)).fits() {
    panic("the search overfilled it")
  }

  Suggestion { ticks, is_surely_best: candidates.size <= best_list.most_searched }
}

// The waiting and approved requests that the car can measure, oldest first.
fn candidate_ids(staff: Staff, db: State, saved: Run) -> List<Text> {
  var ids = List<Text>()
  for id, request in saved.requests {
    if request.status is :waiting | :approved and is_measurable(staff, db, request) { ids.push(id) }
  }

  ids.sorted_by(id => saved.requests[id].asked_at)
}

fn is_measurable(staff: Staff, db: State, request: Request) -> Bool {
  request.ask.needs.all(need => {
    fitted = db.sensor_for_staff(staff, need.sensor_id)
    fitted.details.obstacle(fitted.is_retired, need.rate) is none
  })
}

fn candidate(request: Request) -> Candidate {
  Candidate {
    needs: request.ask.needs,
    priority: request.priority,
    is_approved: request.status is :approved,
  }
}
