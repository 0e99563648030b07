// Finds the best list of requests that fits on the logger. With few candidates it searches every
// list, and with many it keeps the best of a few that are quick to make.
import ../share/ask { Needs, Priority }

pub data Candidate { needs: Needs, priority: Priority = :normal, is_approved: Bool = false }

// Each candidate doubles the number of lists, and this many make about a million.
pub const most_searched = 20

// Returns whether each candidate is on the list. They have to be given oldest first.
pub fn choose(candidates: [Candidate], capacity: Int) -> List<Bool> {
  search = Search(candidates, capacity)
  best = if candidates.size <= most_searched { search.try_every_list() } else { search.try_a_few() }
  copy best.is_on
}

// A candidate whose sensors have been numbered, since the search looks them up millions of times.
data Item { channels: List<Channel>, priority: Priority, is_approved: Bool, worth: Int }
data Channel { sensor: Int, rate: Int }

data Search { items: List<Item>, sensor_count: Int, capacity: Int }

fn Search.new(candidates: [Candidate], capacity: Int) -> Search {
  var numbers = Map<Text, Int>(), items = List<Item>()
  for candidate in candidates {
    var channels = List<Channel>()
    for need in candidate.needs {
      if not numbers.has(need.sensor_id) { numbers[need.sensor_id] = numbers.size }
      channels.push(Channel { sensor: numbers[need.sensor_id], rate: need.rate })
    }

    Candidate { priority, is_approved, .. } = candidate
    worth = worth_of(candidate, candidates.size)
    items.push(Item { channels, priority, is_approved, worth })
  }

  Search { items, sensor_count: numbers.size, capacity }
}

// A list's worth has four digits, which count its High, Normal, Low and already approved requests.
// Their base is more than any count, so no digit is outweighed by those that follow it.
fn worth_of(candidate: Candidate, count: Int) -> Int {
  base = count + 1
  for_priority = match candidate.priority {
    :high => base * base * base
    :normal => base * base
    :low => base
  }

  for_priority + if candidate.is_approved { 1 } else { 0 }
}

// A list that's being made. `is_on` has one for each item, and `rates` one for each sensor.
data Selection { is_on: List<Bool>, rates: List<Int>, worth: Int = 0, load: Int = 0 }

// The better list has the greater rank. If all else ties, it's the one that has the oldest request
// on which they differ.
fn Selection.rank(self) -> (Int, Int, List<Bool>) { (@worth, -@load, @is_on) }

fn Selection.cost(self, item: Item) -> Int {
  item.channels.sum(channel => max(0, channel.rate - @rates[channel.sensor]))
}

fn Selection.add(edit self, at: Int, item: Item) {
  @is_on[at] = true
  @worth += item.worth
  @load += @cost(item)
  for channel in item.channels {
    @rates[channel.sensor] = max(@rates[channel.sensor], channel.rate)
  }
}

fn Search.empty_list(self) -> Selection {
  Selection { is_on: List.filled(@items.size, false), rates: List.filled(@sensor_count, 0) }
}

fn Search.has_room(self, list: Selection, at: Int) -> Bool {
  list.load + list.cost(@items[at]) <= @capacity
}

// ## With few candidates

fn Search.try_every_list(self) -> Selection {
  var best = @empty_list()
  @improve(edit best, @empty_list(), 0, @items.sum(item => item.worth))
  best
}

// Tries each way of adding to `list` from the items at `next` and after, which are worth `left` in
// all. A list with an older item is tried before one without it, so a later one never wins a tie.
fn Search.improve(self, edit best: Selection, list: Selection, next: Int, left: Int) {
  require 0 <= next <= @items.size <= most_searched
  decreases most_searched - next

  // At best, all that's left would go on and cost nothing.
  if (list.worth + left, -list.load) <= (best.worth, -best.load) { return }
  if next == @items.size {
    best = copy list
    return
  }

  item = @items[next]
  if @has_room(list, next) {
    var longer = copy list
    longer.add(next, item)
    @improve(edit best, longer, next + 1, left - item.worth)
  }

  @improve(edit best, list, next + 1, left - item.worth)
}

// ## With many
// A list's load only grows, so an item that didn't fit when it was tried doesn't fit at the end.

fn Search.try_a_few(self) -> Selection {
  all = List.filled_by(@items.size, at => at)
  approved = @take_in_order(all.filter(at => @items[at].is_approved))
  var best = @take_in_order(all.sorted_by(at => Int(@items[at].priority)))
  for start in [approved, @empty_list()] {
    list = @add_cheapest_first(start)
    if list.rank() > best.rank() { best = list }
  }

  best
}

fn Search.take_in_order(self, order: [Int]) -> Selection {
  var list = @empty_list()
  for at in order {
    if @has_room(list, at) { list.add(at, @items[at]) }
  }

  list
}

// Within a priority, this takes whatever adds least to what's recorded so far.
fn Search.add_cheapest_first(self, start: Selection) -> Selection {
  var list = copy start, open = List.filled_by(@items.size, at => at)
  loop {
    open.retain(at => not list.is_on[at] and @has_room(list, at))
    next = open.min_by(at => (Int(@items[at].priority), list.cost(@items[at]))) else return list
    list.add(next, @items[next])
  }
}
