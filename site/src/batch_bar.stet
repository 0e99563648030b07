// What the ticks would do together: approved requests come off, and the others go on. Anyone can
// try that out, and telemetry can apply it.
import calls
import ../../src/decisions
import ../../src/desk { Desk, ListedRequest }
import ../../src/suggestions { Suggestion }
import ./common/caveat { Caveat }
import ./common/desk_sensors
import ./common/gauge { Gauge }
import ./common/room { RoomLeft }
import ./common/wording { samples }

pub view BatchBar(board: Desk, batch: List<ListedRequest>, suggested: Suggestion?, on.clear) {
  live decision = calls.deciding_on(batch.map(request => request.entry))
  live coming_off = batch.filter(request => request.entry.status is :approved)
  live going_on = batch.filter(request => request.entry.status is not :approved)
  live load = room.load_after_swap(board, batch.map(request => request.entry.id))
  live cost = @load - board.run.load
  live left = room.free_room(board) - @cost
  live saving = batch.sum(request => request.margin) - @cost
  live unmeasurable = @going_on.first_where(it => desk_sensors.is_unmeasurable(board, it.entry))

  // This doesn't follow a tick that's lost, since a button with a new label wouldn't be stopped.
  var is_swap = not @coming_off.is_empty()

  <div class="batch-bar dark" role="region" aria-label="Ticked requests">
    <div role="status">
      if @coming_off.is_empty() {
        <strong>"{batch.size.with_noun("request", "requests")} would add {samples(@cost)}"</strong>
      } else {
        <strong>"{@coming_off.size} would come off, and {@going_on.size} would go on"</strong>
        <p class="coming-off">
          "Coming off: {@coming_off.map(it => "“{it.entry.ask.title}”").join(", ")}"
        </p>
      }
      <p class="load">"The load would be " <b>{samples(@load)}</b> "."</p>
      <small>
        if @left < 0 or @unmeasurable is none { <RoomLeft left={@left}/> }
        if @coming_off.is_empty() and @saving > 0 {
          " They save {@saving.with_commas()} by sharing sensors."
        }
      </small>
      if @unmeasurable is some(request) {
        <p class="danger">"The car can't measure “{request.entry.ask.title}”."</p>
      }
      if suggested is some(suggestion) { <Caveat suggestion={suggestion}/> }
    </div>
    <Gauge
      load={min(board.run.load, @load)}
      capacity={board.run.details.capacity}
      extra={max(0, @cost)}
    />
    <div class="row">
      <button class="ghost" on.click={on.clear()}>"Untick all"</button>
      if board.is_staff {
        <button
          class="primary"
          disabled={@left < 0 or @unmeasurable is not none}
          on.click={
            if @is_swap {
              await Server.decisions.swap(board.run.id, @decision.seen)
            } else {
              await Server.decisions.approve(board.run.id, @decision.seen)
            }

            await on.clear()
          }
        >
          if @is_swap { "Apply the swap" } else { "Approve together" }
        </button>
      }
    </div>
  </div>
}
