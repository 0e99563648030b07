// All that the screens about one run show. It's one query, so that its parts always agree.
import json { Json }
import server/backend { Now, User }
import ../share/ask { Ask, Note, Priority, RequestAction, Status }
import ../share/logger { Need, covers, plain_load }
import ./run { Request, Run }
import ./runs { RunSummary }
import ./sensors { ListedSensor }
import ./state { State }

// A request as someone saw it when they decided on it. If any of it has changed since, their
// decision is refused.
pub data Entry { key id: Text, ask: Ask, status: Status, priority: Priority }

pub fn Entry.new(id: Str, request: Request) -> Entry {
  Entry { id, ask: request.ask, status: request.status, priority: request.priority }
}

pub data ListedRequest {
  entry: Entry,
  author: Text,
  is_mine: Bool,
  asked_at: Moment,
  note: Text,
  margin: Int,  // what it would add, or if it's approved, what withdrawing it would free
  actions: List<RequestAction>,
}

pub data LockedBy { name: Text, at: Moment }

pub data Desk {
  run: RunSummary,
  requests: List<ListedRequest>,
  channels: List<Need>,
  missing: List<Need>,  // the standing channels to warn of
  sensors: List<ListedSensor>,
  locked_by: LockedBy?,
  is_staff: Bool,
}

// A page that was opened before a release still reads this field by its earlier name.
pub Desk is Json { is_staff as "may_manage" }

export query get(user: User, db: State, now: Now, id: Text) -> Desk {
  claim succeeds == (db.saved_run(id) is not none)
  claim if succeeds { db.saved_run(id) is some(stored) and result.shows(stored) }
  claim if succeeds and db.saved_run(id) is some(stored) {
    every need: Need {
      result.missing.has(need) == (stored.lock is none and db.is_missing(id, need))
    }
  }

  saved = db.run(user, id)
  Desk {
    run: RunSummary(id, saved, now),
    requests: listed_requests(user, db, saved, now),
    channels: logger_list(saved),
    missing: if saved.lock is none { saved.missing(db.standing_channels(user)) } else { [] },
    sensors: sensors.catalog(user, db),
    locked_by: saved.lock.map(lock => LockedBy {
      name: db.name_of(user, lock.user_id),
      at: lock.at,
    }),
    is_staff: state.is_staff(user),
  }
}

fn listed_requests(user: User, db: State, saved: Run, now: Moment) -> List<ListedRequest> {
  claim lists_the_requests(result, saved)

  saved.requests.map((request_id, request) => ListedRequest {
    entry: Entry(request_id, request),
    author: db.name_of(user, request.author_id),
    is_mine: request.author_id == user.id,
    asked_at: request.asked_at,
    note: request.note,
    margin: saved.margin(request_id),
    actions: state.allowed_actions(user, request, saved.phase(now)),
  })
}

fn logger_list(saved: Run) -> List<Need> {
  claim lists_the_channels(result, saved)

  rates = saved.channels()
  list = rates.map((sensor_id, rate) => Need { sensor_id, rate })
  prove every sensor_id, rate in rates { list.has(Need { sensor_id, rate }) }
  prove every need in saved.granted() {
    rates.get(need.sensor_id) is some(rate) and rate >= need.rate
  }

  list
}

// ## What the claims mean

// Whether the request is still as it was seen.
pub spec fn Entry.is_current(self, db: State, run_id: Str) -> Bool {
  db.saved_request(run_id, @id) is some(request)
    and request.ask == @ask
    and request.status == @status
    and request.priority == @priority
}

// Whether the request was as it had been seen, and all that has changed is its status and its note.
pub spec fn Entry.was_left_out(
  self,
  before: State,
  after: State,
  run_id: Str,
  status: Status,
  note: Note,
) -> Bool {
  @is_current(before, run_id)
    and after.differs_only_in_request(before, run_id, @id)
    and before.saved_request(run_id, @id) is some(was)
    and after.saved_request(run_id, @id) == Request { ..was, status, note }
}

spec fn Desk.shows(self, saved: Run) -> Bool {
  @run.details == saved.details
    and @run.load == saved.granted_load()
    and lists_the_requests(@requests, saved)
    and lists_the_channels(@channels, saved)
}

// Each request is there once, as it's saved, and with the right cost or saving.
spec fn lists_the_requests(list: [ListedRequest], saved: Run) -> Bool {
  entries = saved.requests.entry_list()
  list.size == entries.size and every i, listed in list {
    listed.entry.id == entries[i].key
      and listed.entry.ask == entries[i].value.ask
      and listed.entry.status == entries[i].value.status
      and listed.entry.priority == entries[i].value.priority
      and listed.margin == saved.plain_margin(entries[i].key)
  }
}

// Each sensor that an approved request needs is there once, at the highest rate, and no other is.
spec fn lists_the_channels(list: [Need], saved: Run) -> Bool {
  logger.names_each_once(list)
    and covers(list, saved.granted())
    and every channel in list { saved.granted().has(channel) }
}

// The page prices a form against the desk's `channels`, and the server approves against the
// requests themselves. They come to the same.
pub proof fn a_quote_is_what_approving_would_add(board: Desk, saved: Run, wanted: [Need]) {
  require board.shows(saved)
  claim plain_load(board.channels + wanted) - plain_load(board.channels)
    == plain_load(saved.granted() + wanted) - saved.granted_load()

  logger.same_rates_take_the_same_room(board.channels, saved.granted())
  logger.same_rates_take_the_same_room(board.channels + wanted, saved.granted() + wanted)
}

// The page works a swap's load out from the desk. That's the load that the swap leaves on the
// server.
pub proof fn the_load_shown_is_what_a_swap_gives(board: Desk, saved: Run, ids: [Text]) {
  require board.shows(saved)

  spec left_on = board.requests.filter(it => (it.entry.status is :approved) != ids.has(it.entry.id))
  claim plain_load(left_on.flat_map(it => it.entry.ask.needs[..])) == saved.load_after_swap(ids)

  shown = left_on.flat_map(it => it.entry.ask.needs[..])
  prove every need in shown { saved.granted_after_swap(ids).has(need) }
  prove every need in saved.granted_after_swap(ids) { shown.has(need) }
  logger.same_rates_take_the_same_room(shown, saved.granted_after_swap(ids))
}
