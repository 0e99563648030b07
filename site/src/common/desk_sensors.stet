// The sensors that a desk's requests name, and what keeps the car from recording them.
import editing { Draft }
import ../../../share/logger { Need }
import ../../../share/sensor { Obstacle }
import ../../../src/desk { Desk, Entry }
import ../../../src/sensors { ListedSensor }

// For a form, whose draft comes from the device and so may name a sensor that the desk lacks.
pub fn find(board: Desk, sensor_id: Str) -> read ListedSensor? {
  from board

  board.sensors.first_where(it => it.id == sensor_id)
}

// For a sensor that the desk itself names.
pub fn get(board: Desk, sensor_id: Str) -> read ListedSensor {
  from board

  find(board, sensor_id) else panic("sensors aren't deleted")
}

// A locked list is a record of what the car had then, so later changes to its sensors don't show.
pub fn obstacle(board: Desk, need: Need) -> Obstacle? {
  if board.locked_by is not none { return none }
  fitted = get(board, need.sensor_id)
  fitted.details.obstacle(fitted.is_retired, need.rate)
}

pub fn is_unmeasurable(board: Desk, entry: Entry) -> Bool {
  entry.ask.needs.any(need => obstacle(board, need) is not none)
}

// A form's row is no record, so its obstacle shows even once the run is locked.
pub fn obstacle_on_form(board: Desk, need: Draft<Need>) -> Obstacle? {
  fitted = try find(board, need.sensor_id.text())

  // A rate that can't be read counts as the slowest, which is never too fast.
  fitted.details.obstacle(fitted.is_retired, need.rate.value() else 1)
}
