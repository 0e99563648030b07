// The buttons on a request. The server says which of them this person may use.
import calls
import icons { Icon }
import router
import widgets/menus
import widgets/toasts
import ../../share/ask { Priority }
import ../../src/decisions
import ../../src/desk { Desk, Entry, ListedRequest }
import ../../src/requests
import ../../src/runs { RunSummary }
import ./common/confirm_button { ConfirmButton }
import ./common/desk_sensors
import ./common/room
import ./common/wording { dated_label, samples }
import ./leave_out_dialog { LeaveOutDialog, LeavingOut }

pub view RequestButtons(board: Desk, request: ListedRequest) {
  live title = request.entry.ask.title
  live approval = calls.deciding_on(List.filled(1, request.entry))
  live decision = calls.deciding_on(request.entry)  // A dialog's own would miss an earlier change.
  var leaving_out: LeavingOut? = none

  if request.is_mine and (request.entry.status is not :waiting or board.run.phase is not :open) {
    <AskAgainMenu run_id={board.run.id} entry={request.entry}/>
  }
  if request.actions.has(:revise) {
    <a
      class="button ghost small"
      aria-label="Revise {@title}"
      href="/runs/{board.run.id}/revise/{request.entry.id}"
    >
      "Revise"
    </a>
  }
  if request.actions.has(:withdraw) {
    <WithdrawButton run={board.run} request={request}/>
  }
  if request.actions.has(:prioritize) {
    <menus.Menu class="ghost small" aria-label="Priority of {@title}">
      view label() { "Priority" <Icon name={icons.chevron_down}/> }
      for priority in Priority.all {
        <menus.RadioItem
          checked={priority == request.entry.priority}
          on.click={await Server.decisions.set_priority(board.run.id, @decision.seen, priority)}
        >
          {priority.label}
        </menus.RadioItem>
      }
    </menus.Menu>
  }
  if request.actions.has(:decline) {
    <button class="ghost small" aria-label="Decline {@title}" on.click={@leaving_out = :decline}>
      "Decline"
    </button>
  }
  if request.actions.has(:defer) {
    <button class="ghost small" aria-label="Defer {@title}" on.click={@leaving_out = :defer}>
      "Defer"
    </button>
  }
  if request.actions.has(:approve) {
    <button
      class="small"
      aria-label="Approve {@title}"
      disabled={
        request.margin > room.free_room(board) or desk_sensors.is_unmeasurable(board, request.entry)
      }
      on.click={await Server.decisions.approve(board.run.id, @approval.seen)}
    >
      "Approve"
    </button>
  }
  if @leaving_out is some(how) {
    <LeaveOutDialog
      how={how}
      run_id={board.run.id}
      seen={@decision.seen}
      on.close={@leaving_out = none}
    />
  }
}

// Sends the same request to another run, where it has its own cost and gets its own decision.
view AskAgainMenu(run_id: Text, entry: Entry) {
  live all_runs = Server.runs.list()
  live others = (@all_runs else []).filter(run => run.phase is :open and run.id != run_id)

  action ask_on(run: RunSummary) {
    skip if running

    _ = await Server.requests.submit(run.id, entry.ask)
    toasts.show("“{entry.ask.title}” is waiting on {run.details.label()}.", kind: :success)
    router.push("/runs/{run.id}")
  }

  if not @others.is_empty() {
    <menus.Menu class="ghost small" aria-label="Ask again for {entry.ask.title}">
      view label() { "Ask again on…" }
      for run in @others {
        <menus.MenuItem on.click={ask_on(run)}>{dated_label(run.details)}</menus.MenuItem>
      }
    </menus.Menu>
  }
}

view WithdrawButton(run: RunSummary, request: ListedRequest) {
  live title = request.entry.ask.title
  live decision = calls.deciding_on(request.entry)

  <ConfirmButton
    class="ghost small"
    aria-label="Withdraw {@title}"
    question="Withdraw “{@title}”?"
    accept="Withdraw"
    is_destructive={true}
    on.confirm={await Server.requests.withdraw(run.id, @decision.seen)}
  >
    view detail() { <p>{consequences(run, request)}</p> }
    "Withdraw"
  </ConfirmButton>
}

fn consequences(run: RunSummary, request: ListedRequest) -> Text {
  way_back = if run.phase is :open {
    "You can revise it later to ask again."
  } else {
    "The day has passed, so you can't ask for it again on this run."
  }

  if request.entry.status is not :approved { return way_back }
  "That frees {samples(request.margin)}, and everyone else keeps the rates that they need. {way_back}"
}
