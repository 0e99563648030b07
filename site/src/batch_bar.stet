// What the ticked requests would add together. Anyone can try that out, and telemetry can approve.
import calls
import ../../src/decisions
import ../../src/desk { Desk, ListedRequest }
import ./gauge { Gauge, samples }
import ./sharing

pub view BatchBar(board: Desk, batch: List<ListedRequest>, on.clear) {
  live decision = calls.deciding_on(batch.map(request => request.entry))
  live cost = sharing.cost_of(board, batch.flat_map(request => request.entry.ask.needs))
  live saving = batch.sum(request => request.margin) - @cost
  live unmeasurable = batch.first_where(request => sharing.is_unmeasurable(board, request.entry))

  <div class="batch-bar dark" role="region" aria-label="Ticked requests">
    <div role="status">
      <strong>"{batch.size.with_noun("request", "requests")} would add {samples(@cost)}"</strong>
      <small>
        <RoomLeft board={board} cost={@cost}/>
        if @saving > 0 { " They save {@saving.with_commas()} by sharing sensors." }
      </small>
      if @unmeasurable is some(request) {
        <p class="danger">"The car can't measure “{request.entry.ask.title}”."</p>
      }
    </div>
    <Gauge load={board.run.load} capacity={board.run.details.capacity} extra={@cost}/>
    <div class="row">
      <button class="ghost" on.click={on.clear()}>"Untick all"</button>
      if board.may_manage {
        <button
          class="primary"
          disabled={@cost > sharing.free_room(board) or @unmeasurable is not none}
          on.click={
            await Server.decisions.approve(board.run.id, @decision.seen)
            await on.clear()
          }
        >
          "Approve together"
        </button>
      }
    </div>
  </div>
}

pub view RoomLeft(board: Desk, cost: Int) {
  live left = sharing.free_room(board) - cost

  if @left >= 0 {
    <span>"That fits, and leaves {@left.with_commas()} free."</span>
  } else {
    <span class="danger">"That's {(-@left).with_commas()} more than there's room for."</span>
  }
}
