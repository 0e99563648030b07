// How a request's sensors overlap with what's approved for others.
import ../../share/logger { Need }
import ../../src/desk { Desk }

// `shared_rate` is the rate at which the sensor is recorded anyway, for the request whose title is
// `shared_with`. It's 0 if no other approved request needs the sensor.
pub data Share { rate: Int, shared_rate: Int = 0, shared_with: Text = "" }

pub fn Share.extra(self) -> Int { max(0, @rate - @shared_rate) }

pub fn share_of(board: Desk, request_id: Str, sensor_id: Str, rate: Int) -> Share {
  var share = Share { rate }
  for other in board.requests {
    if other.entry.status is not :approved or other.entry.id == request_id { continue }
    for need in other.entry.ask.needs {
      if need.sensor_id == sensor_id and need.rate > share.shared_rate {
        share = Share { rate, shared_rate: need.rate, shared_with: other.entry.ask.title }
      }
    }
  }

  share
}

// What approving these needs together would add.
pub fn cost_of(board: Desk, wanted: [Need]) -> Int { logger.extra_cost(board.channels, wanted) }

pub fn free_room(board: Desk) -> Int { board.run.details.capacity - board.run.load }

pub fn sensor_name(board: Desk, sensor_id: Str) -> Text {
  board.sensors.first_where(it => it.id == sensor_id)?.details.name
    else panic("sensors aren't deleted")
}
