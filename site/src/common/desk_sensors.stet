// The sensors that a desk's requests name, and what keeps the car from recording them.
import ../../../share/logger { Need }
import ../../../share/sensor { Obstacle, SensorDetails }
import ../../../src/desk { Desk, Entry }

pub fn sensor_details(board: Desk, sensor_id: Str) -> SensorDetails {
  board.sensors.first_where(it => it.id == sensor_id)?.details else panic("sensors aren't deleted")
}

// A locked list is a record of what the car had then, so later changes to its sensors don't show.
pub fn obstacle(board: Desk, need: Need) -> Obstacle? {
  if board.locked_by is not none { return none }
  fitted =
    board.sensors.first_where(it => it.id == need.sensor_id) else panic("sensors aren't deleted")
  fitted.details.obstacle(fitted.is_retired, need.rate)
}

pub fn is_unmeasurable(board: Desk, entry: Entry) -> Bool {
  entry.ask.needs.any(need => obstacle(board, need) is not none)
}
