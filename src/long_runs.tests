// Long runs of drawn calls, with old screens and restarts, compared with the model.
import random
import server/scenarios { kill, power_loss, start }
import ./helpers/bench { Bench }
import ./helpers/model { Model, draw_calls }
import ./main { play }

test "the desk agrees with the model through 150 calls by four people" (seed: u32) with scenarios {
  set_time_limit(2m)
  play(() => {
    var bench = Bench(), model = Model {}, rng = random.new(seed)
    for call in draw_calls(edit rng) {
      bench.step(edit model, call)
      if rng.below(40) == 0 {
        if rng.below(2) == 0 { kill() } else { power_loss() }
        start([])
      }
    }

    _ = bench.check_desk(model, :bo)
  })
}
