// Locking a run's list, which can't be undone.
import calls
import icons { Icon }
import widgets/dialog
import ../../src/decisions { WholeRun }
import ../../src/desk { Desk }
import ./gauge { samples }
import ./standing_warning

pub view LockButton(board: Desk) {
  live entries = board.requests.map(request => request.entry)
  live decision = calls.deciding_on(WholeRun { details: board.run.details, entries: @entries })

  <button
    on.click={
      if await dialog.confirm(
        "Lock this run's list?",
        detail: consequences(board),
        accept: "Lock it",
      ) {
        await Server.decisions.lock(board.run.id, @decision.seen)
      }
    }
  >
    <Icon name={icons.lock}/>
    "Lock the list"
  </button>
}

fn consequences(board: Desk) -> Text {
  sensors = board.channels.size.with_noun("sensor", "sensors")
  var text = "The car will record {sensors}, at {samples(board.run.load)} in all."
  if board.run.waiting_count > 0 {
    text += " {board.run.waiting_count.with_noun("waiting request", "waiting requests")} will be deferred."
  }

  if not board.missing.is_empty() {
    text += " {standing_warning.headline(board)}: {standing_warning.channels(board)}."
  }

  "{text} Nothing can be changed afterward."
}
