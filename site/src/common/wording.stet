// Phrases that several screens or dialogs use.
import locale
import ../../../share/run_details { RunDetails }
import ../../../src/desk { Desk }
import ./desk_sensors

pub fn samples(count: Int) -> Text { "{count.with_commas()} samples/s" }

// For choosing between runs, since each day of a test may have its own "Run 1".
pub fn dated_label(details: RunDetails) -> Text { "{details.label()} · {locale.date(details.day)}" }

pub fn missing_headline(board: Desk) -> Text {
  "{board.missing.size.with_noun("standing channel is", "standing channels are")} missing"
}

pub fn missing_channels(board: Desk) -> Text {
  named = board.missing.map(need => {
    "{desk_sensors.get(board, need.sensor_id).details.name} at {need.rate.with_commas()} Hz"
  })

  named.join(", ")
}
