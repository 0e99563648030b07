// All that the screens about one run show. It's one query, so that its parts always agree.
import server/backend { Now, User }
import ../share/ask { Ask, RequestAction, Status }
import ../share/logger { Need }
import ./run { Request }
import ./runs { RunSummary }
import ./sensors { ListedSensor }
import ./state { State }

// A request as someone saw it when they decided on it. If any of it has changed since, their
// decision is refused.
pub data Entry { key id: Text, ask: Ask, status: Status }

pub fn Entry.new(id: Str, request: Request) -> Entry {
  Entry { id, ask: request.ask, status: request.status }
}

pub data ListedRequest {
  entry: Entry,
  author: Text,
  is_mine: Bool,
  asked_at: Moment,
  note: Text,
  margin: Int,  // what it would add, or if it's approved, what withdrawing it would free
  actions: List<RequestAction>,
}

pub data LockedBy { name: Text, at: Moment }

pub data Desk {
  run: RunSummary,
  requests: List<ListedRequest>,
  channels: List<Need>,
  sensors: List<ListedSensor>,
  locked_by: LockedBy?,
  may_manage: Bool,
}

export query get(user: User, db: State, now: Now, id: Text) -> Desk {
  saved = db.run(user, id)
  requests = saved.requests.map((request_id, request) => ListedRequest {
    entry: Entry(request_id, request),
    author: db.name_of(user, request.author_id),
    is_mine: request.author_id == user.id,
    asked_at: request.asked_at,
    note: request.note,
    margin: saved.margin(request_id),
    actions: state.allowed_actions(user, request, saved.phase(now)),
  })

  Desk {
    run: RunSummary(id, saved, now),
    requests,
    channels: saved.channels().map((sensor_id, rate) => Need { sensor_id, rate }),
    sensors: sensors.catalog(user, db),
    locked_by: saved.lock.map(lock => LockedBy {
      name: db.name_of(user, lock.user_id),
      at: lock.at,
    }),
    may_manage: state.may_manage(user),
  }
}
