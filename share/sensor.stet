// A sensor on the car, as the page and the server both describe it.

// In samples per second. The fastest sensors on a car, for knock, run at tens of kilohertz.
pub type Rate = Int where 1 <= it <= 1_000_000, "Enter a whole rate from 1 to 1,000,000 Hz."

pub type SensorName = Text
  where not it.is_blank() and it.char_count() <= 60, "Enter a name of up to 60 characters."

pub table System | label: Str {
  aero           | "Aero"
  chassis        | "Chassis"
  tyres          | "Tyres"
  brakes         | "Brakes"
  powertrain     | "Powertrain"
  driver         | "Driver"
}

pub data SensorDetails { name: SensorName, system: System, top_rate: Rate }

// Whether each request for the earlier sensor still means the same, and can still be met.
pub fn SensorDetails.can_stand_for(self, earlier: SensorDetails) -> Bool {
  @name == earlier.name and @top_rate >= earlier.top_rate
}
