// The logger's arithmetic. One recording of a sensor serves everyone who needs it at that rate or
// slower, so each sensor counts once, at the highest rate. The server decides with these functions,
// and the page shows costs with them. Loads are in samples per second.
import ./sensor { Rate }

pub data Need { key sensor_id: Text, rate: Rate }

// The rate at which each sensor has to be recorded, by its id.
pub fn channels(needs: [Need]) -> Map<Text, Rate> {
  // Every need is met.
  claim every need in needs {
    result.get(need.sensor_id) is some(rate) and rate >= need.rate
  }

  // Nothing is recorded that nobody needs, or faster than anybody needs it.
  claim every sensor_id, rate in result { needs.has(Need { sensor_id, rate }) }

  var rates = Map<Text, Rate>()
  for need in needs {
    if need.rate > (rates.get(need.sensor_id) else 0) { rates[need.sensor_id] = need.rate }
  }

  rates
}

pub fn load(needs: [Need]) -> Int { channels(needs).values().sum(rate => Int(rate)) }

// What recording `wanted` too would add to the load.
pub fn extra_cost(recorded: [Need], wanted: [Need]) -> Int {
  claim result >= 0

  both = recorded + wanted
  proof fewer_needs_take_no_more_room(recorded, both)
  load(both) - load(recorded)
}

// This is why a withdrawal can never overfill the logger.
pub proof fn fewer_needs_take_no_more_room(fewer: [Need], more: [Need]) {
  require every need in fewer { more.has(need) }
  claim load(fewer) <= load(more)

  slower_channels_add_up_to_less(channels(fewer), channels(more))
}

proof fn slower_channels_add_up_to_less(slower: Map<Text, Rate>, faster: Map<Text, Rate>) {
  decreases slower.size
  require every id, rate in slower { faster.get(id) is some(other) and rate <= other }
  claim slower.values().sum(rate => Int(rate)) <= faster.values().sum(rate => Int(rate))

  if slower.size > 0 {
    position = faster.position(slower.key_at(0)) else 0
    slower_channels_add_up_to_less(without(slower, 0), without(faster, position))
  }
}

spec fn without(rates: Map<Text, Rate>, position: Int) -> Map<Text, Rate> {
  var rest = copy rates
  if 0 <= position < rates.size { rest.swap_remove(rates.key_at(position)) }
  rest
}
