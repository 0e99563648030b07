// A practice run and its requests. They're one row, and the logger's list is always worked out from
// the approved requests, so there's no second copy that could disagree with them.
part proofs/run

import calls
import ../share/ask { Ask, Note, Priority, Status }
import ../share/logger { Need, plain_load, shortfall }
import ../share/run_details { Phase, RunDetails }
import ../share/sensor { Rate }

pub data Request {
  author_id: Text,
  asked_at: Moment,
  ask: Ask,
  status: Status = :waiting,
  note: Note = "",  // why it was deferred or declined
  priority: Priority = :normal,
}

// A lock sends every request back in one call, and this many of the largest fit in its 2 MB.
pub const most_requests = 300

pub data Lock { user_id: Text, at: Moment }

pub data Run { details: RunDetails, requests: Map<Text, Request> = Map(), lock: Lock? = none }

pub fn Run.phase(self, now: Moment) -> Phase {
  if @lock is not none { return :locked }
  if @details.has_passed(now) { :passed } else { :open }
}

// ## What the logger records

pub fn Run.approved_needs(self) -> List<Need> {
  claim every _, request in @requests {
    if request.status is :approved {
      every need in request.ask.needs { result.has(need) }
    }
  }

  claim every need in result {
    any _, request in @requests { request.status is :approved and request.ask.needs.has(need) }
  }

  var needs = List<Need>()
  for _, request in @requests {
    if request.status is :approved { needs.extend(request.ask.needs) }
  }

  needs
}

// The list that goes on the car.
pub fn Run.channels(self) -> Map<Text, Rate> {
  // An approved request is granted whole, whatever has happened to the others.
  claim every _, request in @requests {
    if request.status is :approved { serves(result, request) }
  }

  // Each rate is one that an approved request asks for.
  claim every sensor_id, rate in result {
    any _, request in @requests {
      request.status is :approved and request.ask.needs.has(Need { sensor_id, rate })
    }
  }

  logger.channels(@approved_needs())
}

// Those of these needs that the list doesn't record at their rate or faster.
pub fn Run.missing(self, wanted: [Need]) -> List<Need> {
  claim every need: Need {
    result.has(need) == (wanted.has(need) and shortfall(@granted(), need) > 0)
  }

  rates = @channels()
  wanted.filter(need => (rates.get(need.sensor_id) else 0) < need.rate)
}

pub fn Run.load(self) -> Int {
  claim result == @channels().values().sum(rate => Int(rate))
  claim result == @granted_load()

  proof logger.same_rates_take_the_same_room(@approved_needs(), @granted())
  logger.load(@approved_needs())
}

pub fn Run.fits(self) -> Bool {
  claim result == not @is_overfull()

  // The harm: the list that goes on the car asks more of the logger than it can give.
  claim if result {
    @channels().values().sum(rate => Int(rate)) <= @details.capacity
  }

  @load() <= @details.capacity
}

// What withdrawing this request would free if it's approved, or else what approving it would add.
pub fn Run.margin(self, id: Text) -> Int {
  require @requests.has(id)
  claim result >= 0
  claim result == @plain_margin(id)

  if @requests[id].status is :approved {
    var without = copy self
    without.leave_out(id, :withdrawn, "")
    @load() - without.load()
  } else {
    proposed = @with_approved([id])
    proof approving_one_adds_its_margin(self, proposed, id)
    proposed.load() - @load()
  }
}

// ## Asking

pub fn Run.add(edit self, id: Str, request: Request) {
  require request.status is :waiting and not @requests.has(id)
  claim succeeds == (old @requests.size < most_requests)
  claim @granted_load() <= (old self).granted_load()
  claim @differs_only_in(old self, id)
  claim if succeeds { @requests.get(id) == request } else { identical(self, old self) }

  if @requests.size >= most_requests {
    fail calls.invalid("This run is full. It takes at most {most_requests} requests.")
  }

  spec before = self
  @requests[id] = request
  proof logger.fewer_needs_take_no_more_room(@granted(), before.granted())
}

pub fn Run.revise(edit self, id: Str, wanted: Ask) {
  require @requests.has(id)
  claim @granted_load() <= (old self).granted_load()
  claim @requests.get(id) == (old @requests[id]).as_revised(wanted)
  claim @differs_only_in(old self, id)

  // What telemetry made High was something else.
  priority: Priority = if @requests[id].priority is :high {
    :normal
  } else {
    @requests[id].priority
  }

  spec before = self
  @requests[id] = Request { ..@requests[id], ask: wanted, status: :waiting, note: "", priority }
  proof logger.fewer_needs_take_no_more_room(@granted(), before.granted())
}

// ## Decisions

// Approves all of these requests, or none of them.
pub fn Run.approve(edit self, ids: [Text]) {
  spec load_with_them = plain_load((old self).granted() + (old self).asked_by(ids))
  claim succeeds == (load_with_them <= old @details.capacity)
  claim if succeeds { @granted_load() == load_with_them }
  claim if succeeds { @fits() } else { identical(self, old self) }
  claim if succeeds { @is_after_approving(old self, ids) }
  claim if succeeds and every id in ids { (old @requests).get(id)?.status != :approved } {
    @granted_load() == (old self).load_after_swap(ids)
  }

  // One request adds just the cost that was shown for it.
  claim if succeeds and ids.size == 1 and (old @requests).get(ids[0])?.status != :approved {
    @granted_load() == (old self).granted_load() + (old self).plain_margin(ids[0])
  }

  proposed = @with_approved(ids)
  proof approving_adds_their_needs(self, proposed, ids)
  proof if proposed.is_after_swapping(self, ids) {
    swapping_leaves_their_needs(self, proposed, ids)
  }

  proof if ids.size == 1 { approving_one_adds_its_margin(self, proposed, ids[0]) }
  if not proposed.fits() {
    (cost, free) = (proposed.load() - @load(), @details.capacity - @load())
    fail calls.invalid(
      "There's no room. That would add {cost.with_commas()} samples/s, and only {free.with_commas()} are free."
    )
  }

  self = proposed
}

fn Run.with_approved(self, ids: [Text]) -> Run {
  claim result.is_after_approving(self, ids)

  var proposed = copy self
  for at, id in ids {
    invariant proposed.is_after_approving(self, ids[..at])

    proposed.set_status(id, :approved, "")
  }

  proposed
}

// Takes off those of these requests that are approved, and approves the others, all in one step.
// Only the load that results has to fit.
pub fn Run.swap(edit self, ids: [Text]) {
  claim succeeds == ((old self).load_after_swap(ids) <= old @details.capacity)
  claim if succeeds { @granted_load() == (old self).load_after_swap(ids) }
  claim if succeeds { @fits() } else { identical(self, old self) }
  claim if succeeds { @is_after_swapping(old self, ids) }

  proposed = @with_swapped(ids)
  if not proposed.fits() {
    (load, excess) = (proposed.load(), proposed.load() - @details.capacity)
    fail calls.invalid(
      "There's no room. The load would be {load.with_commas()} samples/s, which is {excess.with_commas()} too many."
    )
  }

  self = proposed
}

pub fn Run.with_swapped(self, ids: [Text]) -> Run {
  claim result.is_after_swapping(self, ids)
  claim result.granted_load() == @load_after_swap(ids)

  var proposed = copy self
  for at, id in ids {
    invariant proposed.is_after_swapping(self, ids[..at])

    if @requests.get(id)?.status == :approved {
      proposed.set_status(id, :deferred, "It was taken off to make room.")
    } else {
      proposed.set_status(id, :approved, "")
    }
  }

  proof swapping_leaves_their_needs(self, proposed, ids)
  proposed
}

// Defers, declines or withdraws a request.
pub fn Run.leave_out(edit self, id: Str, status: Status, note: Note) {
  require status is not :approved and @requests.has(id)
  claim @requests.get(id) == Request { ..old @requests[id], status, note }
  claim @differs_only_in(old self, id)

  // Everyone else who was approved still gets each of their sensors, fast enough.
  claim every other_id, other in old @requests {
    if other_id != id and other.status is :approved { serves(@channels(), other) }
  }

  claim @granted_load() <= (old self).granted_load()

  // It frees just the saving that was shown, or nothing if it wasn't approved.
  claim (old self).granted_load() - @granted_load()
    == if old @requests[id].status is :approved { (old self).plain_margin(id) } else { 0 }

  spec before = self
  @set_status(id, status, note)
  proof load_is_the_others_plus_the_margin(before, id)
  proof the_others_are_what_is_left(before, self, id)
}

pub fn Run.set_priority(edit self, id: Str, priority: Priority) {
  require @requests.has(id)
  claim @requests.get(id) == Request { ..old @requests[id], priority }
  claim @differs_only_in(old self, id)
  claim @granted_load() == (old self).granted_load()

  spec before = self
  @requests[id].priority = priority
  proof same_needs_take_the_same_room(@granted(), before.granted())
}

// Whatever is still waiting is deferred, so that every author gets an answer.
pub fn Run.lock_list(edit self, lock: Lock) {
  claim @is_after_locking(old self, lock) and not @has_waiting()
  claim @granted_load() <= (old self).granted_load()
  claim every _, request in old @requests {
    if request.status is :approved { serves(@channels(), request) }
  }

  spec before = self
  for _, edit request in @requests {
    if request.status is :waiting {
      request.status = :deferred
      request.note = "It was still waiting when the list was locked."
    }
  }

  @lock = lock
  proof logger.fewer_needs_take_no_more_room(@granted(), before.granted())
}

pub fn Run.has_waiting(self) -> Bool {
  claim result == any _, request in @requests { request.status is :waiting }

  @requests.any((_, request) => request.status is :waiting)
}

fn Run.set_status(edit self, id: Str, status: Status, note: Note) {
  if edit @requests.get(id) is some(request) {
    request.status = status
    request.note = note
  }
}

pub fn Run.set_details(edit self, details: RunDetails) {
  claim succeeds == ((old self).load() <= details.capacity)
  claim identical(self, if succeeds { Run { ..old self, details } } else { old self })

  if @load() > details.capacity {
    fail calls.invalid(
      "The approved requests already take {@load().with_commas()} samples/s. Defer some before you lower the capacity.",
      field: "capacity",
    )
  }

  @details = details
}

// ## What the claims mean
// These call none of the code above, so a slip in `approved_needs`, `load` or `fits` can't change
// the claims that judge it.

// All that the approved requests ask for.
pub spec fn Run.granted(self) -> [Need] {
  claim every _, request in @requests {
    if request.status is :approved {
      every need in request.ask.needs { result.has(need) }
    }
  }

  claim every need in result {
    any _, request in @requests { request.status is :approved and request.ask.needs.has(need) }
  }

  @requests.values()
    .filter(request => request.status is :approved)
    .flat_map(request => request.ask.needs[..])
}

pub spec fn Run.granted_load(self) -> Int { plain_load(@granted()) }

pub spec fn Run.is_overfull(self) -> Bool { @granted_load() > @details.capacity }

// What the approved requests ask for, apart from this one.
pub spec fn Run.granted_to_others(self, id: Text) -> [Need] {
  claim every other_id, other in @requests {
    if other_id != id and other.status is :approved {
      every need in other.ask.needs { result.has(need) }
    }
  }

  claim every need in result {
    any other_id, other in @requests {
      other_id != id and other.status is :approved and other.ask.needs.has(need)
    }
  }

  @requests.entry_list()
    .filter(it => it.key != id and it.value.status is :approved)
    .flat_map(it => it.value.ask.needs[..])
}

// All that these requests ask for, whatever their status.
pub spec fn Run.asked_by(self, ids: [Text]) -> [Need] {
  claim every id in ids {
    if @requests.get(id) is some(request) {
      every need in request.ask.needs { result.has(need) }
    }
  }

  claim every need in result {
    any id in ids {
      @requests.get(id) is some(request) and request.ask.needs.has(need)
    }
  }

  ids.flat_map(id => if @requests.get(id) is some(request) { request.ask.needs[..] } else { [] })
}

// What's asked for by the approved requests that aren't among these, and by the others that are.
pub spec fn Run.granted_after_swap(self, ids: [Text]) -> [Need] {
  claim every id, request in @requests {
    if (request.status is :approved) != ids.has(id) {
      every need in request.ask.needs { result.has(need) }
    }
  }

  claim every need in result {
    any id, request in @requests {
      (request.status is :approved) != ids.has(id) and request.ask.needs.has(need)
    }
  }

  @requests.entry_list()
    .filter(it => (it.value.status is :approved) != ids.has(it.key))
    .flat_map(it => it.value.ask.needs[..])
}

pub spec fn Run.load_after_swap(self, ids: [Text]) -> Int { plain_load(@granted_after_swap(ids)) }

// How much faster this request wants its sensors than the others have them recorded.
pub spec fn Run.plain_margin(self, id: Text) -> Int {
  claim result >= 0

  request = @requests.get(id) else return 0
  request.ask.needs.sum(need => shortfall(@granted_to_others(id), need))
}

// A revision is back in the queue, and is never High.
pub spec fn Request.as_revised(self, wanted: Ask) -> Request {
  priority: Priority = if @priority is :low { :low } else { :normal }
  Request { ..self, ask: wanted, status: :waiting, note: "", priority }
}

pub spec fn Request.names(self, sensor_id: Str) -> Bool {
  any need in @ask.needs { need.sensor_id == sensor_id }
}

// Whether any request names the sensor, whatever its status.
pub spec fn Run.names(self, sensor_id: Str) -> Bool {
  any _, request in @requests { request.names(sensor_id) }
}

spec fn serves(channels: Map<Text, Rate>, request: Request) -> Bool {
  every need in request.ask.needs {
    channels.get(need.sensor_id) is some(rate) and rate >= need.rate
  }
}

// Whether the run and all its other requests are as they were.
pub spec fn Run.differs_only_in(self, before: Run, id: Str) -> Bool {
  @details == before.details and @lock == before.lock and every other: Text {
    other == id or @requests.get(other) == before.requests.get(other)
  }
}

// Whether just these requests have been approved, as they were asked for, and nothing else differs.
pub spec fn Run.is_after_approving(self, before: Run, ids: [Text]) -> Bool {
  @details == before.details
    and @lock == before.lock
    and @requests.size == before.requests.size
    and every id: Text {
      if ids.has(id) and before.requests.get(id) is some(was) {
        @requests.get(id) == Request { ..was, status: :approved, note: "" }
      } else {
        @requests.get(id) == before.requests.get(id)
      }
    }
}

// Whether just these requests have come off or gone on, and nothing else differs.
pub spec fn Run.is_after_swapping(self, before: Run, ids: [Text]) -> Bool {
  @details == before.details
    and @lock == before.lock
    and @requests.size == before.requests.size
    and every id: Text {
      if ids.has(id) and before.requests.get(id) is some(was) {
        @requests.get(id)
          == if was.status is :approved {
            Request { ..was, status: :deferred, note: "It was taken off to make room." }
          } else {
            Request { ..was, status: :approved, note: "" }
          }
      } else {
        @requests.get(id) == before.requests.get(id)
      }
    }
}

// Whether the run has this lock, what was waiting is deferred, and nothing else differs.
pub spec fn Run.is_after_locking(self, before: Run, lock: Lock) -> Bool {
  @lock == lock
    and @details == before.details
    and (every id: Text { @requests.has(id) == before.requests.has(id) })
    and every id, request in @requests {
      before.requests.get(id) is some(was)
        and if was.status is :waiting {
          request == Request { ..was, status: :deferred, note: request.note }
        } else {
          request == was
        }
    }
}
