// The car's sensors.
import fields
import extra/data_table { DataTable }
import ../../src/sensors { ListedSensor }
import ./layout { Shell }

data SensorRow { id: Text, name: Text, system: Text, top_rate: Int, status: Text }

SensorRow is fields.Fields

fn SensorRow.new(sensor: ListedSensor) -> SensorRow {
  SensorRow {
    id: sensor.id,
    name: sensor.details.name,
    system: sensor.details.system.label,
    top_rate: sensor.details.top_rate,
    status: if sensor.is_retired { "Retired" } else { "On the car" },
  }
}

view SensorsScreen() at "/" in Shell {
  live catalog = await Server.sensors.list()
  live rows = @catalog.map(sensor => SensorRow(sensor))
  live columns = [
    data_table.column("name", "Sensor"),
    data_table.column("system", "System", filter: true),
    data_table.column("status", "Status", filter: true),
    data_table.column("top_rate", "Top rate (Hz)"),
  ]
  live table = data_table.table(@rows, row => row.id, @columns, default_sort: "system,name")

  <title>"Sensors"</title>
  <header>
    <hgroup><h1>"Sensors"</h1><p>"What the car can measure, and how fast."</p></hgroup>
  </header>
  <DataTable table={@table} label="Sensors" empty="There are no sensors yet."/>
}
