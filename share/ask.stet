// What an engineer asks for, and where their request stands.
import ./logger { Need }

pub type Title = Text
  where not it.is_blank() and it.char_count() <= 80, "Give it a title of up to 80 characters."

pub type Note = Text where it.char_count() <= 500, "Keep this to 500 characters."

pub type Needs = List<Need>
  where 1 <= it.size <= 40 and has_no_repeats(it), "Choose from 1 to 40 sensors, each once."

pub fn has_no_repeats(needs: [Need]) -> Bool {
  claim result == logger.names_each_once(needs)

  needs.all(need => needs.count(other => other.sensor_id == need.sensor_id) == 1)
}

pub data Ask { title: Title, purpose: Note = "", needs: Needs }

pub table Status | label: Str {
  waiting        | "Waiting"
  approved       | "Approved"
  deferred       | "Deferred"
  declined       | "Declined"
  withdrawn      | "Withdrawn"
}

// The most important comes first.
pub table Priority | label: Str {
  high             | "High"
  normal           | "Normal"
  low              | "Low"
}

pub type RequestAction = approve | defer | decline | prioritize | revise | withdraw
