// A request's fields, beside what it would cost as it's typed.
import editing { Draft }
import icons { Icon }
import router
import text_search
import widgets/combobox
import ../../share/ask { Ask, Needs }
import ../../share/logger { Need }
import ../../share/sensor { Rate }
import ../../src/desk { Desk }
import ../../src/sensors { ListedSensor }
import ./common/desk_sensors
import ./common/forms { Field }
import ./common/sharing { ShareBar, if_approved }
import ./cost_panel { CostPanel }

pub view AskFields(board: Desk, edit wanted: Draft<Ask>) {
  <div class="stack">
    <Field
      label="Title"
      placeholder="Floor stall at high speed"
      value={edit @wanted.title}
      required
    />
    <div><label>"What it's for" <textarea value={edit @wanted.purpose}></textarea></label></div>
    <SensorPicker board={board} needs={edit @wanted.needs}/>
    <ul class="need-fields">
      for i, _ in @wanted.needs {
        <NeedFields
          board={board}
          need={edit @wanted.needs[i]}
          on.remove={_ = @wanted.needs.remove(i)}
        />
      }
    </ul>
  </div>
  <CostPanel board={board} rows={@wanted.needs}/>
  <footer>
    <button
      type="button"
      on.click={
        form.reset()  // Otherwise the draft would be back next time.
        router.push("/runs/{board.run.id}")
      }
    >
      "Cancel"
    </button>
    <button class="primary">"Send to the desk"</button>
  </footer>
}

// A sensor that's already recorded starts at that rate, which costs nothing.
fn suggested_rate(board: Desk, picked: ListedSensor) -> Rate {
  free_rate(board, picked) else min(100, picked.details.top_rate)
}

// The list may be faster than a top rate that has since been lowered.
fn free_rate(board: Desk, listed: ListedSensor) -> Rate? {
  channel = try board.channels.first_where(it => it.sensor_id == listed.id)
  min(channel.rate, listed.details.top_rate)
}

view SensorPicker(board: Desk, edit needs: Draft<Needs>) {
  var search = ""
  live chosen_ids = @needs.filter_map(need => need.sensor_id.value())
  live offered = board.sensors.filter(it => {
    not it.is_retired
      and not @chosen_ids.has(it.id)
      and text_search.contains("{it.details.name} {it.details.system.label}", @search)
  })

  fn add(picked: ListedSensor) {
    @needs.push(Draft.of(Need { sensor_id: picked.id, rate: suggested_rate(board, picked) }))
    @search = ""
  }

  <div class="sensor-picker">
    <h2>"Sensors"</h2>
    <combobox.Combobox
      aria-label="Add a sensor"
      placeholder="Add a sensor, by its name or its part of the car"
      mode={:auto_highlight}
      no_options="No sensor matches. Telemetry can add one."
      // Otherwise Enter on a search with no match would send the request, without that sensor.
      form-part={edit @needs}
      form-problem={if not @search.is_blank() { "Choose a sensor from the list, or clear this." }}
      text={@search}
      options={@offered}
      on.input={@search = value}
      on.pick={add(value)}
    >
      view row(option) {
        <span class="sensor-option">
          <span>{option.details.name}</span>
          if free_rate(board, option) is some(rate) {
            <small class="success">"free up to {rate.with_commas()} Hz"</small>
          } else {
            <small class="muted">{option.details.system.label}</small>
          }
        </span>
      }
    </combobox.Combobox>
  </div>
}

view NeedFields(board: Desk, edit need: Draft<Need>, on.remove) {
  live sensor_id = @need.sensor_id.text()
  live share = sharing.share_of(board, @sensor_id, @need.rate.value() else 0)

  details = desk_sensors.find(board, @sensor_id)?.details else return

  <li>
    <div>
      <strong>{details.name}</strong>
      <small class="muted">"Up to {details.top_rate.with_commas()} Hz"</small>
    </div>
    <div>
      <div class="input">
        <input
          aria-label="Rate of {details.name}"
          inputmode="numeric"
          value={edit @need.rate}
          required
        />
        <span>"Hz"</span>
      </div>
    </div>
    <div class="need-cost">
      <ShareBar share={@share}/>
      if desk_sensors.obstacle_on_form(board, @need) is some(obstacle) {
        <small class="effect danger">{obstacle.form_mark}</small>
      } else if @share.rate > 0 {
        <small class="effect">{if_approved(@share)}</small>
      }
    </div>
    <button
      type="button"
      class="ghost icon"
      aria-label="Remove {details.name}"
      on.click={on.remove()}
    >
      <Icon name={icons.x}/>
    </button>
  </li>
}
