// All that the screens about one run show. It's one query, so that its parts always agree.
import server/backend { Now, User }
import ./runs { RunSummary }
import ./state { State }

pub data Desk { run: RunSummary, may_manage: Bool }

export query get(user: User, db: State, now: Now, id: Text) -> Desk {
  saved = db.run(user, id)
  Desk { run: RunSummary(id, saved, now), may_manage: state.may_manage(user) }
}
