// Locking a run's list, which can't be undone.
import calls
import icons { Icon }
import ../../src/decisions { WholeRun }
import ../../src/desk { Desk }
import ./confirm_button { ConfirmButton }
import ./gauge { samples }
import ./sharing
import ./standing_warning

pub view LockButton(board: Desk) {
  live entries = board.requests.map(request => request.entry)
  live decision = calls.deciding_on(WholeRun { details: board.run.details, entries: @entries })

  <ConfirmButton
    question="Lock this run's list?"
    accept="Lock it"
    on.confirm={await Server.decisions.lock(board.run.id, @decision.seen)}
  >
    view detail() {
      <p>{consequences(board)}</p>
      if not board.missing.is_empty() {
        <p class="alert warning">
          "{standing_warning.headline(board)}: {standing_warning.channels(board)}."
        </p>
      }
      if board.channels.any(channel => sharing.obstacle(board, channel) is not none) {
        <p class="alert warning">
          "The car can't measure an approved request, so the list can't be locked yet."
        </p>
      }
    }
    <Icon name={icons.lock}/>
    "Lock the list"
  </ConfirmButton>
}

fn consequences(board: Desk) -> Text {
  sensors = board.channels.size.with_noun("sensor", "sensors")
  var text = "The car will record {sensors}, at {samples(board.run.load)} in all."
  if board.run.waiting_count > 0 {
    text += " {board.run.waiting_count.with_noun("waiting request", "waiting requests")} will be deferred."
  }

  "{text} Nothing can be changed afterward."
}
