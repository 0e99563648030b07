// The list that goes on the car: each sensor once, at its rate.
import browser
import csv
import fields
import icons { Icon }
import extra/data_table { DataTable }
import ../../share/logger { Need }
import ../../src/desk { Desk }
import ./common/desk_sensors
import ./common/gauge { Gauge, percent }
import ./common/sharing

data ChannelRow { sensor: Text, mark: Text?, system: Text, rate: Int, serves: Text }

ChannelRow is fields.Fields

fn ChannelRow.new(board: Desk, channel: Need) -> ChannelRow {
  details = desk_sensors.get(board, channel.sensor_id).details
  served = sharing.approved_rates(board, channel.sensor_id)
    .map(it => "{it.title} ({it.rate.with_commas()} Hz)")
  ChannelRow {
    sensor: details.name,
    mark: desk_sensors.obstacle(board, channel)?.mark,
    system: details.system.label,
    rate: channel.rate,
    serves: served.join(" · "),
  }
}

pub view LoggerList(board: Desk) {
  live rows = board.channels.map(channel => ChannelRow(board, channel))
  live capacity = board.run.details.capacity
  live columns = [
    data_table.column("sensor", "Sensor"),
    data_table.column("system", "System", filter: true),
    data_table.column("rate", "Rate (Hz)"),
    data_table.column("share", "Share of the logger", has_data: false),
    data_table.column("serves", "Serves", sortable: false, cell_class: "wrap"),
  ]
  live table = data_table.table(@rows, row => row.sensor, @columns, default_sort: "-rate,sensor")

  <DataTable
    table={@table}
    label="Logger list"
    empty="Nothing is recorded until a request is approved."
  >
    view buttons() {
      <button on.click={download(board, @rows)}><Icon name={icons.download}/>"Download CSV"</button>
    }
    view cell(row, field) {
      match field {
        "sensor" => {
          {row.sensor}
          if row.mark is some(mark) { <span class="warning">" ({mark})"</span> }
        }
        "rate" => <strong>{row.rate.with_commas()}</strong>
        "share" => <div class="channel-share">
          <Gauge load={row.rate} capacity={@capacity}/>"{percent(row.rate, @capacity).to_fixed(1)}%"
        </div>
        else => "{@table.cell_text(row, field)}"
      }
    }
  </DataTable>
}

// This has every row, whatever the table's filters hide.
fn download(board: Desk, rows: [ChannelRow]) {
  var sheet = csv.Writer.for_people(',', [:words, :words])
  sheet.write_row(["Sensor", "System", "Rate (Hz)"])
  for row in rows.sorted_by(it => it.sensor[..]) {
    sheet.write_row([row.sensor, row.system, "{row.rate}"])
  }

  details = board.run.details
  draft = if board.locked_by is none { " (draft)" } else { "" }
  name = "{details.day} {details.circuit} {details.name}{draft}.csv"
  Files.download(File(["\u{feff}", sheet.take_text()], name))
}
