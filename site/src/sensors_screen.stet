// The car's sensors.
import fields
import icons { Icon }
import extra/data_table { DataTable }
import ../../src/account
import ../../src/sensors { ListedSensor }
import ./layout { Shell }
import ./sensor_form { EditSensorDialog, NewSensorDialog }

data SensorRow {
  id: Text,
  name: Text,
  system: Text,
  top_rate: Int,
  standing_rate: Int?,
  status: Text,  // for the table to show, search and filter by
  is_retired: Bool,
}

SensorRow is fields.Fields

fn SensorRow.new(sensor: ListedSensor) -> SensorRow {
  SensorRow {
    id: sensor.id,
    name: sensor.details.name,
    system: sensor.details.system.label,
    top_rate: sensor.details.top_rate,
    standing_rate: sensor.details.standing_rate.map(rate => Int(rate)),
    status: if sensor.is_retired { "Retired" } else { "On the car" },
    is_retired: sensor.is_retired,
  }
}

view SensorsScreen() at "/sensors" in Shell {
  live catalog = await Server.sensors.list()
  live is_staff = await Server.account.is_staff()
  live rows = @catalog.map(sensor => SensorRow(sensor))
  live columns = [
    data_table.column("name", "Sensor"),
    data_table.column("system", "System", filter: true),
    data_table.column("status", "Status", filter: true),
    data_table.column("top_rate", "Top rate (Hz)"),
    data_table.column("standing_rate", "Standing rate (Hz)"),
    data_table.actions_column("Changes", width: 170),
  ].filter(column => @is_staff or not column.is_actions)
  live table = data_table.table(@rows, row => row.id, @columns, default_sort: "system,name")
  var is_adding = false

  <title>"Sensors"</title>
  <header>
    <hgroup><h1>"Sensors"</h1><p>"What the car can measure, and how fast."</p></hgroup>
    if @is_staff {
      <button class="primary" on.click={@is_adding = true}>
        <Icon name={icons.plus}/>"Add a sensor"
      </button>
    }
  </header>
  if @catalog.is_empty() {
    <div class="empty">
      <p>"There are no sensors yet."</p>
      if @is_staff {
        <button on.click={await Server.sensors.add_usual()}>"Start with the usual sensors"</button>
      }
    </div>
  } else {
    <DataTable table={@table} label="Sensors">
      view cell(row, field) {
        match field {
          "status" => <span class="status" class.success={not row.is_retired}>{row.status}</span>
          "actions" => if @catalog.first_where(it => it.id == row.id) is some(listed) {
            <SensorButtons listed={listed}/>
          }
          "top_rate" => "{row.top_rate.with_commas()}"
          "standing_rate" => if row.standing_rate is some(rate) { "{rate.with_commas()}" }
          else => "{@table.cell_text(row, field)}"
        }
      }
    </DataTable>
  }
  if @is_adding { <NewSensorDialog on.close={@is_adding = false}/> }
}

view SensorButtons(listed: ListedSensor) {
  live verb = if listed.is_retired { "Refit" } else { "Retire" }
  var is_editing = false

  <button
    class="ghost small"
    aria-label="{@verb} {listed.details.name}"
    on.click={await Server.sensors.set_retired(listed.id, not listed.is_retired)}
  >
    {@verb}
  </button>
  <button class="ghost small" aria-label="Edit {listed.details.name}" on.click={@is_editing = true}>
    "Edit"
  </button>
  if @is_editing {
    <EditSensorDialog listed={listed} on.close={@is_editing = false}/>
  }
}
