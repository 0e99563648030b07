// One run's desk: how full its logger is, and what everyone has asked for.
import calls
import icons { Icon }
import locale
import router
import widgets/tabs
import ../../src/desk { Desk }
import ../../src/runs { RunSummary }
import ./common/confirm_button { ConfirmButton }
import ./common/gauge { Gauge }
import ./layout { Shell }
import ./lock_button { LockButton }
import ./logger_list { LoggerList }
import ./request_board { RequestBoard }
import ./run_form { EditRunDialog }
import ./standing_warning { StandingWarning }

table DeskTab | label: Str {
  requests    | "Requests"
  logger      | "Logger list"
}

view DeskScreen(id: Text, edit tab: DeskTab = :requests) at "/runs/{id}" in Shell {
  live board = await Server.desk.get(id)

  <title>{@board.run.details.label()}</title>
  <DeskHeader board={@board}/>
  <LoggerPanel run={@board.run}/>
  if not @board.missing.is_empty() { <StandingWarning board={@board}/> }
  <div>
    <tabs.Tabs
      id="desk"
      aria-label="This run"
      items={DeskTab.all}
      selected={@tab}
      on.select={@tab = value}
    >
      view label(item) { {item.label} }
    </tabs.Tabs>
    <tabs.Panel id="desk" class="desk-panel">
      <RequestBoard board={@board} is_shown={@tab is :requests}/>
      if @tab is :logger { <LoggerList board={@board}/> }
    </tabs.Panel>
  </div>
}

view DeskHeader(board: Desk) {
  live details = board.run.details
  var is_editing = false

  <header>
    <hgroup>
      <h1>{@details.label()}</h1>
      <p>"{locale.date(@details.day)} · {board.run.phase.label}"</p>
    </hgroup>
    if board.is_staff and board.locked_by is none {
      if board.requests.is_empty() { <DeleteButton run={board.run}/> }
      <button class="ghost" on.click={@is_editing = true}>
        <Icon name={icons.pencil}/>"Edit run"
      </button>
      <LockButton board={board}/>
    }
    if board.run.phase is :open {
      <a class="button primary" href="/runs/{board.run.id}/ask">
        <Icon name={icons.plus}/>"New request"
      </a>
    }
    if board.locked_by is some(lock) {
      <p class="badge success">
        <Icon name={icons.lock}/>"Locked by {lock.name}, {locale.date_time(lock.at)}"
      </p>
    }
  </header>
  if @is_editing {
    <EditRunDialog run={board.run} on.close={@is_editing = false}/>
  }
}

view DeleteButton(run: RunSummary) {
  live decision = calls.deciding_on(run.details)

  <ConfirmButton
    class="ghost"
    question="Delete {run.details.label()}?"
    accept="Delete"
    is_destructive={true}
    on.confirm={
      await Server.runs.delete(run.id, @decision.seen)
      router.replace("/")
    }
  >
    view detail() {}
    "Delete run"
  </ConfirmButton>
}

view LoggerPanel(run: RunSummary) {
  live capacity = run.details.capacity

  <div class="logger-panel dark">
    <dl class="readouts">
      <Readout label="Recording" amount={run.load}/>
      <Readout label="Free" amount={@capacity - run.load}/>
      <Readout label="Capacity" amount={@capacity}/>
    </dl>
    <Gauge load={run.load} capacity={@capacity}/>
  </div>
}

view Readout(label: Str, amount: Int) {
  <div>
    <dt class="eyebrow">{label}</dt>
    <dd><strong>{amount.with_commas()}</strong><small>" samples/s"</small></dd>
  </div>
}
