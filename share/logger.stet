// The logger's arithmetic. One recording of a sensor serves everyone who needs it at that rate or
// slower, so each sensor counts once, at the highest rate. The server decides with these functions,
// and the page shows costs with them. Loads are in samples per second.
part proofs/logger

import ./sensor { Rate }

pub data Need { key sensor_id: Text, rate: Rate }

// The rate at which each sensor has to be recorded, by its id.
pub fn channels(needs: [Need]) -> Map<Text, Rate> {
  // Every need is met.
  claim every need in needs {
    result.get(need.sensor_id) is some(rate) and rate >= need.rate
  }

  // Nothing is recorded that nobody needs, or faster than anybody needs it.
  claim every sensor_id, rate in result { needs.has(Need { sensor_id, rate }) }
  claim result.values().sum(rate => Int(rate)) == plain_load(needs)

  var rates = Map<Text, Rate>()
  for at, need in needs {
    invariant every id: Text { (rates.get(id) else 0) == highest_rate(needs[..at], id) }
    invariant rates.values().sum(rate => Int(rate)) == plain_load(needs[..at])

    if need.rate > (rates.get(need.sensor_id) else 0) { rates[need.sensor_id] = need.rate }
  }

  rates
}

pub fn load(needs: [Need]) -> Int {
  claim result == plain_load(needs)

  channels(needs).values().sum(rate => Int(rate))
}

// What recording `wanted` too would add to the load.
pub fn extra_cost(recorded: [Need], wanted: [Need]) -> Int {
  claim result >= 0
  claim result == plain_load(recorded + wanted) - plain_load(recorded)

  // Nobody is charged for more than they ask for, or for what's recorded anyway.
  claim result <= wanted.sum(need => Int(need.rate))
  claim (result == 0) == covers(recorded, wanted)

  both = recorded + wanted
  proof bounds_of_a_cost(recorded, wanted)
  load(both) - load(recorded)
}

// ## The same arithmetic, for claims
// These share no code with the functions above, so that one slip can't change both.

// The highest rate at which one of these needs names the sensor, or 0 if none does.
pub spec fn highest_rate(needs: [Need], sensor_id: Str) -> Int {
  claim result >= 0
  claim every need in needs { need.sensor_id != sensor_id or need.rate <= result }
  claim result == 0 or any need in needs { need.sensor_id == sensor_id and need.rate == result }

  last = needs.last() else return 0
  earlier = highest_rate(needs[..needs.size - 1], sensor_id)
  if last.sensor_id == sensor_id { max(earlier, Int(last.rate)) } else { earlier }
}

// How much faster than it's recorded already this need wants its sensor.
pub spec fn shortfall(recorded: [Need], need: Need) -> Int {
  max(0, need.rate - highest_rate(recorded, need.sensor_id))
}

// `each_sensor_counts_once` shows that this is the load that SPEC.md describes.
pub spec fn plain_load(needs: [Need]) -> Int {
  claim result >= 0

  last = needs.last() else return 0
  earlier = needs[..needs.size - 1]
  plain_load(earlier) + shortfall(earlier, last)
}

// Whether what's recorded already meets every one of these needs.
pub spec fn covers(recorded: [Need], wanted: [Need]) -> Bool {
  every need in wanted { need.rate <= highest_rate(recorded, need.sensor_id) }
}

pub spec fn names_each_once(needs: [Need]) -> Bool {
  every i in 0..needs.size {
    every j in 0..i { needs[i].sensor_id != needs[j].sensor_id }
  }
}
