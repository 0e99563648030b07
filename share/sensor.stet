// A sensor on the car, as the page and the server both describe it.

// In samples per second. The fastest sensors on a car, for knock, run at tens of kilohertz.
pub type Rate = Int where 1 <= it <= 1_000_000, "Enter a whole rate from 1 to 1,000,000 Hz."

pub type SensorName = Text
  where not it.is_blank() and it.char_count() <= 60, "Enter a name of up to 60 characters."

pub table System | label: Str {
  aero           | "Aero"
  chassis        | "Chassis"
  tyres          | "Tyres"
  brakes         | "Brakes"
  powertrain     | "Powertrain"
  driver         | "Driver"
}

pub data SensorDetails {
  name: SensorName,
  system: System,
  top_rate: Rate,
  standing_rate: Rate? = none,  // what every run should record it at, for the car's health
}

// One request asks for them all, and a request has at most 40 sensors.
pub const most_standing = 40

// What keeps the car from recording a sensor.
pub data Obstacle {
  mark: Text,       // for beside its name, on a card or the logger's list
  form_mark: Text,  // for a request's form, which shows the top rate anyway
  reason: Text,     // for a refusal
}

pub fn SensorDetails.obstacle(self, is_retired: Bool, rate: Rate) -> Obstacle? {
  claim (result is none) == (not is_retired and rate <= @top_rate)

  if is_retired {
    return Obstacle {
      mark: "retired",
      form_mark: "retired",
      reason: "{@name} is no longer on the car.",
    }
  }

  if rate <= @top_rate { return none }
  limit = "{@top_rate.with_commas()} Hz"
  Obstacle {
    mark: "top rate is {limit}",
    form_mark: "too fast for it",
    reason: "{@name} can't be sampled faster than {limit}.",
  }
}
