// The panel beside a request's form, with what it would cost and whether it can be sent.
import editing { Draft }
import ../../share/ask { Needs }
import ../../src/desk { Desk }
import ./common/desk_sensors
import ./common/gauge { Gauge }
import ./common/room { RoomLeft }

// It's unknown while a rate can't be read.
type Fit = fits | too_much | unknown

type Remark = room_left | can_still_send | unmeasurable | closed

// All that the panel says below its figures. It repeats that a run is closed, since on a phone the
// warning at the top is out of sight of the button.
table remarks(is_measurable: Bool, is_open: Bool, fit: Fit) -> List<Remark> {
  true  | true  | :fits     => [:room_left]
  true  | true  | :too_much => [:room_left, :can_still_send]
  true  | true  | :unknown  => []
  true  | false | :too_much => [:room_left, :closed]
  true  | false | _         => [:closed]
  false | true  | _         => [:unmeasurable]
  false | false | _         => [:unmeasurable, :closed]
}

pub view CostPanel(board: Desk, rows: Draft<Needs>) {
  live needs = rows.filter_map(row => row.value())
  live asked = @needs.sum(need => Int(need.rate))
  live cost = room.cost_of(board, @needs)
  live left = room.free_room(board) - @cost
  live fit: Fit = if @needs.size < rows.size {
    :unknown
  } else if @left < 0 {
    :too_much
  } else {
    :fits
  }

  live is_measurable = rows.all(row => desk_sensors.obstacle_on_form(board, row) is none)
  live said = remarks(@is_measurable, board.run.phase is :open, @fit)

  <aside class="logger-panel quote dark" aria-label="What it would cost">
    if @fit is :unknown {
      <p>"Give each sensor a whole rate to see the cost."</p>
    } else {
      <dl>
        <div><dt>"You're asking for"</dt><dd>{@asked.with_commas()}</dd></div>
        <div><dt>"Recorded for others anyway"</dt><dd>{(@asked - @cost).with_commas()}</dd></div>
        <div class="total"><dt>"It would add, in samples/s"</dt><dd>{@cost.with_commas()}</dd></div>
      </dl>
      <Gauge load={board.run.load} capacity={board.run.details.capacity} extra={@cost}/>
    }
    if not @said.is_empty() {
      <p role="status">
        for remark in @said key remark {
          match remark {
            :room_left => <RoomLeft left={@left}/>
            :can_still_send => " You can still send it, but a request is granted whole or not at all."
            :unmeasurable => <span class="danger">"The car can't measure this request."</span>
            :closed => <span class="danger closed">" This run takes no more requests."</span>
          }
        }
      </p>
    }
  </aside>
}
