// A practice run and its requests. They're one row, and the logger's list is always worked out from
// the approved requests, so there's no second copy that could disagree with them.
import calls
import ../share/ask { Ask, Note, Status }
import ../share/logger { Need, plain_load }
import ../share/run_details { Phase, RunDetails }
import ../share/sensor { Rate }

pub data Request {
  author_id: Text,
  asked_at: Moment,
  ask: Ask,
  status: Status = :waiting,
  note: Note = "",  // why it was deferred or declined
}

pub data Lock { user_id: Text, at: Moment }

pub data Run { details: RunDetails, requests: Map<Text, Request> = Map(), lock: Lock? = none }

pub fn Run.phase(self, now: Moment) -> Phase {
  if @lock is not none { return :locked }
  if @details.has_passed(now) { :passed } else { :open }
}

// ## What the logger records

// All that the approved requests ask for. Claims use this and `is_overfull`, and the code doesn't,
// so a slip in `approved_needs`, `load` or `fits` can't change what the claims mean.
pub spec fn Run.granted(self) -> [Need] {
  claim every _, request in @requests {
    if request.status is :approved {
      every need in request.ask.needs { result.has(need) }
    }
  }

  claim every need in result {
    any _, request in @requests { request.status is :approved and request.ask.needs.has(need) }
  }

  @requests.values()
    .filter(request => request.status is :approved)
    .flat_map(request => request.ask.needs[..])
}

pub spec fn Run.granted_load(self) -> Int { plain_load(@granted()) }

pub spec fn Run.is_overfull(self) -> Bool { @granted_load() > @details.capacity }

pub fn Run.approved_needs(self) -> List<Need> {
  claim every _, request in @requests {
    if request.status is :approved {
      every need in request.ask.needs { result.has(need) }
    }
  }

  claim every need in result {
    any _, request in @requests { request.status is :approved and request.ask.needs.has(need) }
  }

  var needs = List<Need>()
  for _, request in @requests {
    if request.status is :approved { needs.extend(request.ask.needs) }
  }

  needs
}

// The list that goes on the car.
pub fn Run.channels(self) -> Map<Text, Rate> {
  // An approved request is granted whole, whatever has happened to the others.
  claim every _, request in @requests {
    if request.status is :approved { serves(result, request) }
  }

  // Each rate is one that an approved request asks for.
  claim every sensor_id, rate in result {
    any _, request in @requests {
      request.status is :approved and request.ask.needs.has(Need { sensor_id, rate })
    }
  }

  logger.channels(@approved_needs())
}

spec fn serves(channels: Map<Text, Rate>, request: Request) -> Bool {
  every need in request.ask.needs {
    channels.get(need.sensor_id) is some(rate) and rate >= need.rate
  }
}

pub fn Run.load(self) -> Int {
  claim result == @channels().values().sum(rate => Int(rate))
  claim result == @granted_load()

  proof logger.same_rates_take_the_same_room(@approved_needs(), @granted())
  logger.load(@approved_needs())
}

pub fn Run.fits(self) -> Bool {
  claim result == not @is_overfull()

  // The harm: the list that goes on the car asks more of the logger than it can give.
  claim if result {
    @channels().values().sum(rate => Int(rate)) <= @details.capacity
  }

  @load() <= @details.capacity
}

// What withdrawing this request would free if it's approved, or else what approving it would add.
pub fn Run.margin(self, id: Text) -> Int {
  require @requests.has(id)
  claim result >= 0

  if @requests[id].status is :approved {
    var without = copy self
    without.leave_out(id, :withdrawn, "")
    @load() - without.load()
  } else {
    proposed = @with_approved([id])
    proof logger.fewer_needs_take_no_more_room(@approved_needs(), proposed.approved_needs())
    proposed.load() - @load()
  }
}

// ## Asking

// Whether the run and all its other requests are as they were.
pub spec fn Run.differs_only_in(self, before: Run, id: Str) -> Bool {
  @details == before.details and @lock == before.lock and every other: Text {
    other == id or @requests.get(other) == before.requests.get(other)
  }
}

pub fn Run.add(edit self, id: Str, request: Request) {
  require request.status is :waiting and not @requests.has(id)
  claim @granted_load() <= (old self).granted_load()
  claim @requests.get(id) == request and @differs_only_in(old self, id)

  spec before = self
  @requests[id] = request
  proof logger.fewer_needs_take_no_more_room(@granted(), before.granted())
}

pub fn Run.revise(edit self, id: Str, wanted: Ask) {
  require @requests.has(id)
  claim @granted_load() <= (old self).granted_load()
  claim @requests.get(id)
    == Request { ..old @requests[id], ask: wanted, status: :waiting, note: "" }
  claim @differs_only_in(old self, id)

  spec before = self
  @requests[id] = Request { ..@requests[id], ask: wanted, status: :waiting, note: "" }
  proof logger.fewer_needs_take_no_more_room(@granted(), before.granted())
}

// ## Decisions

// Approves all of these requests, or none of them.
pub fn Run.approve(edit self, ids: [Text]) {
  claim succeeds == (old self).with_approved(ids).fits()
  claim if succeeds { @fits() } else { identical(self, old self) }
  claim if succeeds { @is_after_approving(old self, ids) }

  proposed = @with_approved(ids)
  if not proposed.fits() {
    (cost, free) = (proposed.load() - @load(), @details.capacity - @load())
    fail calls.invalid(
      "There's no room. That would add {cost.with_commas()} samples/s, and only {free.with_commas()} are free."
    )
  }

  self = proposed
}

// Whether just these requests have been approved, as they were asked for, and nothing else differs.
pub spec fn Run.is_after_approving(self, before: Run, ids: [Text]) -> Bool {
  @details == before.details and @lock == before.lock and every id: Text {
    if ids.has(id) and before.requests.get(id) is some(was) {
      @requests.get(id) == Request { ..was, status: :approved, note: "" }
    } else {
      @requests.get(id) == before.requests.get(id)
    }
  }
}

fn Run.with_approved(self, ids: [Text]) -> Run {
  claim result.is_after_approving(self, ids)

  var proposed = copy self
  for at, id in ids {
    invariant proposed.is_after_approving(self, ids[..at])

    proposed.set_status(id, :approved, "")
  }

  proposed
}

// Defers, declines or withdraws a request.
pub fn Run.leave_out(edit self, id: Str, status: Status, note: Note) {
  require status is not :approved and @requests.has(id)
  claim @requests.get(id) == Request { ..old @requests[id], status, note }
  claim @differs_only_in(old self, id)

  // Everyone else who was approved still gets each of their sensors, fast enough.
  claim every other_id, other in old @requests {
    if other_id != id and other.status is :approved { serves(@channels(), other) }
  }

  claim @granted_load() <= (old self).granted_load()

  spec before = self
  @set_status(id, status, note)
  proof logger.fewer_needs_take_no_more_room(@granted(), before.granted())
}

// Whatever is still waiting is deferred, so that every author gets an answer.
pub fn Run.lock_list(edit self, lock: Lock) {
  claim @lock == lock and @details == old @details
  claim not @has_waiting()
  claim every id: Text { @requests.has(id) == (old @requests).has(id) }
  claim every id, request in @requests {
    (old @requests).get(id) is some(was)
      and if was.status is :waiting {
        request.status is :deferred
          and request.ask == was.ask
          and request.author_id == was.author_id
      } else {
        request == was
      }
  }

  claim @granted_load() <= (old self).granted_load()
  claim every _, request in old @requests {
    if request.status is :approved { serves(@channels(), request) }
  }

  spec before = self
  for _, edit request in @requests {
    if request.status is :waiting {
      request.status = :deferred
      request.note = "It was still waiting when the list was locked."
    }
  }

  @lock = lock
  proof logger.fewer_needs_take_no_more_room(@granted(), before.granted())
}

pub fn Run.has_waiting(self) -> Bool {
  claim result == any _, request in @requests { request.status is :waiting }

  @requests.any((_, request) => request.status is :waiting)
}

fn Run.set_status(edit self, id: Str, status: Status, note: Note) {
  if edit @requests.get(id) is some(request) {
    request.status = status
    request.note = note
  }
}

pub fn Run.set_details(edit self, details: RunDetails) {
  claim succeeds == ((old self).load() <= details.capacity)
  claim identical(self, if succeeds { Run { ..old self, details } } else { old self })

  if @load() > details.capacity {
    fail calls.invalid(
      "The approved requests already take {@load().with_commas()} samples/s. Defer some before you lower the capacity.",
      field: "capacity",
    )
  }

  @details = details
}
