// Compares the search with a plain model, which was written from NOTES.md and calls none of it.
import random { Rng }
import ../share/logger { Need }

data Trial { candidates: List<Candidate>, capacity: Int }

fn Trial.load(self, is_on: [Bool]) -> Int {
  var rates = Map<Text, Int>()
  for at, candidate in @candidates {
    if not is_on[at] { continue }
    for need in candidate.needs {
      rates[need.sensor_id] = max(rates.get(need.sensor_id) else 0, Int(need.rate))
    }
  }

  rates.values().sum()
}

fn Trial.fits(self, is_on: [Bool]) -> Bool { @load(is_on) <= @capacity }

fn Trial.count(self, is_on: [Bool], is_counted: fn(Candidate, Bool) -> Bool) -> Int {
  List.filled_by(is_on.size, at => at).count(at => is_counted(@candidates[at], is_on[at]))
}

fn Trial.is_better(self, one: [Bool], other: [Bool]) -> Bool {
  for priority in [Priority.high, :normal, :low] {
    ones = @count(one, (it, is_on) => is_on and it.priority == priority)
    others = @count(other, (it, is_on) => is_on and it.priority == priority)
    if ones != others { return ones > others }
  }

  off_one = @count(one, (it, is_on) => it.is_approved and not is_on)
  off_other = @count(other, (it, is_on) => it.is_approved and not is_on)
  if off_one != off_other { return off_one < off_other }
  if @load(one) != @load(other) { return @load(one) < @load(other) }
  for at in 0..one.size {
    if one[at] != other[at] { return one[at] }
  }

  false
}

fn Trial.best(self) -> List<Bool> {
  count = @candidates.size
  var best = List.filled(count, false)
  for bits in 0..1 << count {
    list = List.filled_by(count, at => ((bits >> at) & 1) == 1)
    if @fits(list) and @is_better(list, best) { best = list }
  }

  best
}

fn Trial.first_come(self) -> List<Bool> {
  var list = List.filled(@candidates.size, false)
  for priority in [Priority.high, :normal, :low] {
    for at, candidate in @candidates {
      if candidate.priority != priority { continue }
      list[at] = true
      list[at] = @fits(list)
    }
  }

  list
}

// Few sensors and round rates make lists tie. What's approved fits, as it does on any run.
fn draw_trial(edit rng: Rng, count: Int) -> Trial {
  (sensor_count, most_needs) = (3 + rng.below(count + 1), 1 + rng.below(3))
  (rate_count, priority_count) = (1 + rng.below(4), 1 + rng.below(3))
  candidates = List.filled_by(count, _ => {
    var sensors = List.filled_by(sensor_count, at => "sensor {at}")
    rng.shuffle(edit sensors)
    needs = sensors[..1 + rng.below(most_needs)].map(sensor_id => Need {
      sensor_id,
      rate: 100 * (1 + rng.below(rate_count)),
    })

    Candidate { needs, priority: Priority.all[(1 + rng.below(priority_count)) % 3] }
  })

  var trial = Trial { candidates, capacity: 0 }
  joint_load = trial.load(List.filled(count, true))
  trial.capacity = max(1, 100 * rng.below(joint_load / 100 + 1) - rng.below(2))
  var approved = List.filled(count, false)
  for at in reverse 0..count {
    approved[at] = rng.below(2) == 0
    if not trial.fits(approved) { approved[at] = false }
    trial.candidates[at].is_approved = approved[at]
  }

  trial
}

fn asking(priority: Priority, needs: [(Str, Int)], is_approved: Bool = false) -> Candidate {
  Candidate {
    needs: needs.map(((sensor_id, rate)) => Need { sensor_id, rate }),
    priority,
    is_approved,
  }
}

expect choose([], 100) == []

test "a few candidates get exactly the best list" (seed: u32) {
  set_time_limit(2m)
  var rng = random.new(seed)
  for count in 1..=9 {
    trial = draw_trial(edit rng, count)
    expect (trial, choose(trial.candidates, trial.capacity)) == (trial, trial.best())
  }
}

test "many candidates get a full list, which is no worse than the two plain ones" (seed: u32) {
  set_time_limit(2m)
  var rng = random.new(seed)
  trial = draw_trial(edit rng, 21 + rng.below(30))
  list = choose(trial.candidates, trial.capacity)
  expect trial.fits(list)
  expect not trial.is_better(trial.candidates.map(it => it.is_approved), list)
  expect not trial.is_better(trial.first_come(), list)
  for at, is_on in list {
    var longer = copy list
    longer[at] = true
    expect is_on or not trial.fits(longer)
  }
}

test "one request outweighs any number of a lower priority, even if they're approved" {
  (higher, lower) = each((Priority.high, Priority.normal), (:normal, :low), (:high, :low))
  count = each(19, 299)
  many = List.filled(count, asking(lower, [("pitot", 100)], is_approved: true))
  expect choose(many + [asking(higher, [("yaw", 100)])], 100) == List.filled(count, false) + [true]
}

test "one more Low request outweighs keeping any number that are approved" {
  kept = List.filled(9, asking(:low, [("pitot", 100)], is_approved: true))
  others = List.filled(10, asking(:low, [("yaw", 100)]))
  expect choose(kept + others, 100) == List.filled(9, false) + List.filled(10, true)
}

test "with many candidates, cheap ones are preferred to an old one that would fill the logger" {
  cheap = List.filled_by(20, at => asking(:normal, [("sensor {at}", 5)]))
  expect choose([asking(:normal, [("pitot", 100)])] + cheap, 100) == [false] + List.filled(20, true)
}
