// What follows from the logger's arithmetic.
part of logger

spec fn without(needs: [Need], sensor_id: Str) -> [Need] {
  needs.filter(need => need.sensor_id != sensor_id)
}

// A load is any one sensor's highest rate, plus the load of all the other sensors.
pub proof fn each_sensor_counts_once(needs: [Need], sensor_id: Str) {
  decreases needs.size
  claim plain_load(needs) == highest_rate(needs, sensor_id) + plain_load(without(needs, sensor_id))

  if needs.last() is some(last) {
    earlier = needs[..needs.size - 1]
    each_sensor_counts_once(earlier, sensor_id)
    if last.sensor_id != sensor_id {
      prove highest_rate(without(earlier, sensor_id), last.sensor_id)
        == highest_rate(earlier, last.sensor_id)
    }
  }
}

// This is why a withdrawal can never overfill the logger.
pub proof fn fewer_needs_take_no_more_room(fewer: [Need], more: [Need]) {
  decreases fewer.size
  require covers(more, fewer)
  claim plain_load(fewer) <= plain_load(more)

  if fewer.last() is some(last) {
    each_sensor_counts_once(fewer, last.sensor_id)
    each_sensor_counts_once(more, last.sensor_id)  // One sensor is taken out of both sides.
    fewer_needs_take_no_more_room(without(fewer, last.sensor_id), without(more, last.sensor_id))
  }
}

// A load doesn't depend on the order of the needs, or on those that a faster one serves.
pub proof fn same_rates_take_the_same_room(some_needs: [Need], others: [Need]) {
  require covers(some_needs, others) and covers(others, some_needs)
  claim plain_load(some_needs) == plain_load(others)

  fewer_needs_take_no_more_room(some_needs, others)
  fewer_needs_take_no_more_room(others, some_needs)  // Neither takes more than the other.
}

// One request's cost is the sum of what each of its sensors has to be speeded up by.
pub proof fn costs_add_up(recorded: [Need], wanted: [Need]) {
  decreases wanted.size
  require names_each_once(wanted)
  claim plain_load(recorded + wanted)
    == plain_load(recorded) + wanted.sum(need => shortfall(recorded, need))

  if wanted.last() is some(last) {
    earlier = wanted[..wanted.size - 1]
    costs_add_up(recorded, earlier)
  }
}

proof fn bounds_of_a_cost(recorded: [Need], wanted: [Need]) {
  decreases wanted.size

  spec cost = plain_load(recorded + wanted) - plain_load(recorded)
  claim 0 <= cost <= wanted.sum(need => Int(need.rate))
  claim (cost == 0) == covers(recorded, wanted)

  if wanted.last() is some(last) {
    earlier = wanted[..wanted.size - 1]
    bounds_of_a_cost(recorded, earlier)
  }
}
