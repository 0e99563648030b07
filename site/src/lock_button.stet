// Locking a run's list, which can't be undone.
import calls
import icons { Icon }
import ../../src/decisions { WholeRun }
import ../../src/desk { Desk }
import ./common/confirm_button { ConfirmButton }
import ./common/desk_sensors
import ./common/wording { missing_channels, missing_headline, samples }

pub view LockButton(board: Desk) {
  live entries = board.requests.map(request => request.entry)
  live decision = calls.deciding_on(WholeRun { details: board.run.details, entries: @entries })

  <ConfirmButton
    question="Lock this run's list?"
    accept="Lock it"
    on.confirm={await Server.decisions.lock(board.run.id, @decision.seen)}
  >
    view detail() {
      <p>{consequences(board)}</p>
      if not board.missing.is_empty() {
        <p class="alert warning">"{missing_headline(board)}: {missing_channels(board)}."</p>
      }
      if board.channels.any(channel => desk_sensors.obstacle(board, channel) is not none) {
        <p class="alert warning">
          "The car can't measure an approved request, so the list can't be locked yet."
        </p>
      }
    }
    <Icon name={icons.lock}/>
    "Lock the list"
  </ConfirmButton>
}

fn consequences(board: Desk) -> Text {
  sensors = board.channels.size.with_noun("sensor", "sensors")
  var text = "The car will record {sensors}, at {samples(board.run.load)} in all."
  if board.run.waiting_count > 0 {
    text += " {board.run.waiting_count.with_noun("waiting request", "waiting requests")} will be deferred."
  }

  "{text} Nothing can be changed afterward."
}
