// The standing channels that a run's list lacks, and the button that adds them.
import icons { Icon }
import ../../src/desk { Desk }
import ../../src/requests
import ./common/wording { missing_channels, missing_headline }

pub view StandingWarning(board: Desk) {
  <div class="standing-warning alert warning">
    <div role="status">
      <strong>{missing_headline(board)}</strong>
      <p>{missing_channels(board)}</p>
    </div>
    if board.is_staff {
      <button on.click={_ = await Server.requests.add_standing(board.run.id)}>
        <Icon name={icons.plus}/>"Add the standing channels"
      </button>
    }
  </div>
}
