// The standing channels that a run's list lacks.
import ../../src/desk { Desk }
import ./sharing

pub view StandingWarning(board: Desk) {
  <div class="standing-warning alert warning">
    <div role="status">
      <strong>{headline(board)}</strong>
      <p>{channels(board)}</p>
    </div>
  </div>
}

pub fn headline(board: Desk) -> Text {
  "{board.missing.size.with_noun("standing channel is", "standing channels are")} missing"
}

pub fn channels(board: Desk) -> Text {
  named = board.missing.map(need => {
    "{sharing.sensor_details(board, need.sensor_id).name} at {need.rate.with_commas()} Hz"
  })

  named.join(", ")
}
