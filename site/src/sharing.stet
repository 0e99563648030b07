// How a request's sensors overlap with what's approved for others.
import ../../share/logger { Need, highest_rate, plain_load }
import ../../share/sensor { Obstacle, SensorDetails }
import ../../src/desk { Desk, Entry, ListedRequest }

// `shared_rate` is the rate at which the sensor is recorded anyway, for the request whose title is
// `shared_with`. It's 0 if no other approved request needs the sensor.
pub data Share { rate: Int, shared_rate: Int = 0, shared_with: Text = "" }

pub fn Share.extra(self) -> Int { max(0, @rate - @shared_rate) }

pub data ApprovedRate { request_id: Text, title: Text, rate: Int }

// The approved requests that need this sensor, fastest first.
pub fn approved_rates(board: Desk, sensor_id: Str) -> List<ApprovedRate> {
  approved = board.requests.filter(request => request.entry.status is :approved)
  rates = approved.filter_map(request => {
    entry = request.entry
    need = try entry.ask.needs.first_where(it => it.sensor_id == sensor_id)
    some(ApprovedRate { request_id: entry.id, title: entry.ask.title, rate: need.rate })
  })

  rates.sorted_by(it => -it.rate)
}

pub fn share_of(board: Desk, request_id: Str, sensor_id: Str, rate: Int) -> Share {
  claim result.rate == rate

  // It's the highest rate at which another approved request needs the sensor.
  claim every other in board.requests {
    rate_for_others(other, request_id, sensor_id) <= result.shared_rate
  }

  claim result.shared_rate == 0 or any other in board.requests {
    rate_for_others(other, request_id, sensor_id) == result.shared_rate
      and other.entry.ask.title == result.shared_with
  }

  rates = approved_rates(board, sensor_id)
  fastest = rates.first_where(it => it.request_id != request_id) else return Share { rate }
  Share { rate, shared_rate: fastest.rate, shared_with: fastest.title }
}

// The rate at which `other` has the sensor recorded, or 0 if it's the request itself.
spec fn rate_for_others(other: ListedRequest, request_id: Str, sensor_id: Str) -> Int {
  if other.entry.id == request_id or other.entry.status is not :approved { return 0 }
  highest_rate(other.entry.ask.needs, sensor_id)
}

// What approving these needs together would add.
pub fn cost_of(board: Desk, wanted: [Need]) -> Int {
  claim result == plain_load(board.channels + wanted) - plain_load(board.channels)

  logger.extra_cost(board.channels, wanted)
}

// The load once those of these requests that are approved have come off, and the others gone on.
pub fn load_after_swap(board: Desk, ids: [Text]) -> Int {
  // `the_load_shown_is_what_a_swap_gives`, in src/desk.stet, goes on from this.
  spec left_on = board.requests.filter(it => (it.entry.status is :approved) != ids.has(it.entry.id))
  claim result == plain_load(left_on.flat_map(it => it.entry.ask.needs[..]))

  listed = board.requests.filter(it => (it.entry.status is :approved) != ids.has(it.entry.id))
  logger.load(listed.flat_map(it => it.entry.ask.needs))
}

pub fn free_room(board: Desk) -> Int { board.run.details.capacity - board.run.load }

pub fn sensor_details(board: Desk, sensor_id: Str) -> SensorDetails {
  board.sensors.first_where(it => it.id == sensor_id)?.details else panic("sensors aren't deleted")
}

// A locked list is a record of what the car had then, so later changes to its sensors don't show.
pub fn obstacle(board: Desk, need: Need) -> Obstacle? {
  if board.locked_by is not none { return none }
  fitted =
    board.sensors.first_where(it => it.id == need.sensor_id) else panic("sensors aren't deleted")
  fitted.details.obstacle(fitted.is_retired, need.rate)
}

pub fn is_unmeasurable(board: Desk, entry: Entry) -> Bool {
  entry.ask.needs.any(need => obstacle(board, need) is not none)
}
