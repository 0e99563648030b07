// A request's fields, beside what it would cost as it's typed.
import editing { Draft }
import icons { Icon }
import router
import text_search
import widgets/combobox
import ../../share/ask { Ask, Needs }
import ../../share/logger { Need }
import ../../share/sensor { Rate }
import ../../src/desk { Desk }
import ../../src/sensors { ListedSensor }
import ./common/forms { Field }
import ./common/gauge { Gauge }
import ./common/room { RoomLeft }
import ./common/sharing { ShareBar, if_approved }

pub view AskFields(board: Desk, edit wanted: Draft<Ask>) {
  live needs = @wanted.needs.filter_map(need => need.value())
  live is_unmeasurable = @wanted.needs.any(need => obstacle_mark(board, need) is not none)
  live is_closed = board.run.phase is not :open

  <div class="stack">
    <Field
      label="Title"
      placeholder="Floor stall at high speed"
      value={edit @wanted.title}
      required
    />
    <div><label>"What it's for" <textarea value={edit @wanted.purpose}></textarea></label></div>
    <SensorPicker board={board} needs={edit @wanted.needs}/>
    <ul class="need-fields">
      for i, _ in @wanted.needs {
        <NeedFields
          board={board}
          need={edit @wanted.needs[i]}
          on.remove={_ = @wanted.needs.remove(i)}
        />
      }
    </ul>
  </div>
  <aside class="logger-panel quote dark" aria-label="What it would cost">
    if @needs.size == @wanted.needs.size {
      <Quote
        board={board}
        needs={@needs}
        is_unmeasurable={@is_unmeasurable}
        is_closed={@is_closed}
      />
    } else {
      <p>"Give each sensor a whole rate to see the cost."</p>
      if @is_unmeasurable or @is_closed {
        <p role="status"><Refusals is_unmeasurable={@is_unmeasurable} is_closed={@is_closed}/></p>
      }
    }
  </aside>
  <footer>
    <button
      type="button"
      on.click={
        form.reset()  // Otherwise the draft would be back next time.
        router.push("/runs/{board.run.id}")
      }
    >
      "Cancel"
    </button>
    <button class="primary">"Send to the desk"</button>
  </footer>
}

// Unlike a card's mark, this needs no readable rate, and stays once the run is locked.
fn obstacle_mark(board: Desk, need: Draft<Need>) -> Text? {
  fitted = try board.sensors.first_where(it => it.id == need.sensor_id.text())
  if fitted.is_retired { return "retired" }
  rate = try need.rate.value()
  if rate > fitted.details.top_rate { "too fast for it" } else { none }
}

// A sensor that's already recorded starts at that rate, which costs nothing.
fn suggested_rate(board: Desk, picked: ListedSensor) -> Rate {
  free_rate(board, picked) else min(100, picked.details.top_rate)
}

// The list may be faster than a top rate that has since been lowered.
fn free_rate(board: Desk, listed: ListedSensor) -> Rate? {
  channel = try board.channels.first_where(it => it.sensor_id == listed.id)
  min(channel.rate, listed.details.top_rate)
}

view SensorPicker(board: Desk, edit needs: Draft<Needs>) {
  var search = ""
  live chosen_ids = @needs.filter_map(need => need.sensor_id.value())
  live offered = board.sensors.filter(it => {
    not it.is_retired
      and not @chosen_ids.has(it.id)
      and text_search.contains("{it.details.name} {it.details.system.label}", @search)
  })

  fn add(picked: ListedSensor) {
    @needs.push(Draft.of(Need { sensor_id: picked.id, rate: suggested_rate(board, picked) }))
    @search = ""
  }

  <div class="sensor-picker">
    <h2>"Sensors"</h2>
    <combobox.Combobox
      aria-label="Add a sensor"
      placeholder="Add a sensor, by its name or its part of the car"
      mode={:auto_highlight}
      no_options="No sensor matches. Telemetry can add one."
      // Otherwise Enter on a search with no match would send the request, without that sensor.
      form-part={edit @needs}
      form-problem={if not @search.is_blank() { "Choose a sensor from the list, or clear this." }}
      text={@search}
      options={@offered}
      on.input={@search = value}
      on.pick={add(value)}
    >
      view row(option) {
        <span class="sensor-option">
          <span>{option.details.name}</span>
          if free_rate(board, option) is some(rate) {
            <small class="success">"free up to {rate.with_commas()} Hz"</small>
          } else {
            <small class="muted">{option.details.system.label}</small>
          }
        </span>
      }
    </combobox.Combobox>
  </div>
}

view NeedFields(board: Desk, edit need: Draft<Need>, on.remove) {
  live sensor_id = @need.sensor_id.text()
  live share = sharing.share_of(board, "", @sensor_id, @need.rate.value() else 0)

  details = board.sensors.first_where(it => it.id == @sensor_id)?.details else return

  <li>
    <div>
      <strong>{details.name}</strong>
      <small class="muted">"Up to {details.top_rate.with_commas()} Hz"</small>
    </div>
    <div>
      <div class="input">
        <input
          aria-label="Rate of {details.name}"
          inputmode="numeric"
          value={edit @need.rate}
          required
        />
        <span>"Hz"</span>
      </div>
    </div>
    <div class="need-cost">
      <ShareBar share={@share}/>
      if obstacle_mark(board, @need) is some(mark) {
        <small class="effect danger">{mark}</small>
      } else if @share.rate > 0 {
        <small class="effect">{if_approved(@share)}</small>
      }
    </div>
    <button
      type="button"
      class="ghost icon"
      aria-label="Remove {details.name}"
      on.click={on.remove()}
    >
      <Icon name={icons.x}/>
    </button>
  </li>
}

view Quote(board: Desk, needs: List<Need>, is_unmeasurable: Bool, is_closed: Bool) {
  live cost = room.cost_of(board, needs)
  live asked = needs.sum(need => Int(need.rate))

  <dl>
    <div><dt>"You're asking for"</dt><dd>{@asked.with_commas()}</dd></div>
    <div><dt>"Recorded for others anyway"</dt><dd>{(@asked - @cost).with_commas()}</dd></div>
    <div class="total"><dt>"It would add, in samples/s"</dt><dd>{@cost.with_commas()}</dd></div>
  </dl>
  <Gauge load={board.run.load} capacity={board.run.details.capacity} extra={@cost}/>
  <p role="status">
    if not is_unmeasurable {
      <RoomLeft board={board} cost={@cost} is_ruled_out={is_closed}/>
      if @cost > room.free_room(board) and not is_closed {
        " You can still send it, but a request is granted whole or not at all."
      }
    }
    <Refusals is_unmeasurable={is_unmeasurable} is_closed={is_closed}/>
  </p>
}

// Why sending would be refused. On a phone, the warning at the top is out of sight of the button.
view Refusals(is_unmeasurable: Bool, is_closed: Bool) {
  if is_unmeasurable {
    <span class="danger">"The car can't measure this request."</span>
  }
  if is_closed {
    <span class="danger closed">" This run takes no more requests."</span>
  }
}
