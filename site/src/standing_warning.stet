// The standing channels that a run's list lacks, and the button that adds them.
import icons { Icon }
import ../../src/desk { Desk }
import ../../src/requests
import ./sharing

pub view StandingWarning(board: Desk) {
  <div class="standing-warning alert warning">
    <div role="status">
      <strong>{headline(board)}</strong>
      <p>{channels(board)}</p>
    </div>
    if board.is_staff {
      <button on.click={_ = await Server.requests.add_standing(board.run.id)}>
        <Icon name={icons.plus}/>"Add the standing channels"
      </button>
    }
  </div>
}

pub fn headline(board: Desk) -> Text {
  "{board.missing.size.with_noun("standing channel is", "standing channels are")} missing"
}

pub fn channels(board: Desk) -> Text {
  named = board.missing.map(need => {
    "{sharing.sensor_details(board, need.sensor_id).name} at {need.rate.with_commas()} Hz"
  })

  named.join(", ")
}
