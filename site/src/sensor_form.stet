// The dialog that adds a sensor, or edits one.
import editing { Draft }
import widgets/dialog
import ../../share/sensor { SensorDetails, System }
import ../../src/sensors { ListedSensor }
import ./common/forms { Field, FormButtons }

pub view NewSensorDialog(on.close) {
  var draft = Draft<SensorDetails>.blank()

  <dialog.Dialog aria-label="New sensor" on.close={on.close()}>
    <h2>"New sensor"</h2>
    <form
      edits={edit @draft}
      key={1}
      on.submit={
        _ = await Server.sensors.add(form)
        on.close()
      }
    >
      <SensorFields details={edit @draft}/>
      <FormButtons accept="Add" on.cancel={on.close()}/>
    </form>
  </dialog.Dialog>
}

pub view EditSensorDialog(listed: ListedSensor, on.close) {
  var draft = Draft.of(listed.details)

  <dialog.Dialog aria-label="Edit sensor" on.close={on.close()}>
    <h2>"Edit sensor"</h2>
    <form
      edits={edit @draft}
      key={listed.id}
      on.submit={
        await Server.sensors.update(listed.id, form)
        on.close()
      }
    >
      <SensorFields details={edit @draft}/>
      <FormButtons accept="Save" on.cancel={on.close()}/>
    </form>
  </dialog.Dialog>
}

view SensorFields(edit details: Draft<SensorDetails>) {
  <Field label="Name" value={edit @details.name} required/>
  <label>
    "Part of the car"
    <select value={edit @details.system} required>
      <option value="">"Choose…"</option>
      for system in System.all { <option value={system.name}>{system.label}</option> }
    </select>
  </label>
  <Field label="Top rate, in Hz" inputmode="numeric" value={edit @details.top_rate} required/>
  <Field
    label="Standing rate, in Hz"
    placeholder="None"
    inputmode="numeric"
    value={edit @details.standing_rate}
  />
  <small>"A run warns if it doesn't record a sensor at its standing rate or faster."</small>
}
