// What a telemetry engineer says about a practice run.
import time

pub type Label = Text
  where not it.is_blank() and it.char_count() <= 60, "Enter up to 60 characters."

// In samples per second.
pub type Capacity = Int where 1 <= it <= 100_000_000, "Enter a whole number from 1 to 100,000,000."

pub data RunDetails { name: Label, circuit: Label, day: time.Date, capacity: Capacity }

pub fn RunDetails.label(self) -> Text { "{@circuit} · {@name}" }

// The team travels, so a day has only passed once it's over in every time zone.
pub fn RunDetails.has_passed(self, now: Moment) -> Bool { @day < time.date(now - 12h) }

pub table Phase | label: Str {
  open          | "Open for requests"
  passed        | "Passed, not locked"
  locked        | "Locked"
}
