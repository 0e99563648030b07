// The sensors that most racing cars carry, so that a new team needn't type them all.
import ../share/sensor { Rate, SensorDetails, SensorName, System }

pub const all: List<SensorDetails> = [
  usual("Pitot airspeed", :aero, 500),
  usual("Front ride height", :aero, 1_000),
  usual("Rear ride height", :aero, 1_000),
  usual("Floor pressure", :aero, 500),
  usual("Front wing load", :aero, 500),
  usual("Front damper travel", :chassis, 1_000),
  usual("Rear damper travel", :chassis, 1_000),
  usual("Pushrod load", :chassis, 1_000),
  usual("Yaw rate", :chassis, 500),
  usual("Lateral acceleration", :chassis, 500),
  usual("Front tyre temperature", :tyres, 100),
  usual("Rear tyre temperature", :tyres, 100),
  usual("Tyre pressure", :tyres, 20),
  usual("Wheel speed", :tyres, 1_000),
  usual("Brake pressure", :brakes, 1_000),
  usual("Brake disc temperature", :brakes, 200),
  usual("Engine speed", :powertrain, 1_000),
  usual("Driveshaft torque", :powertrain, 2_000),
  usual("Fuel flow", :powertrain, 200),
  usual("Oil pressure", :powertrain, 200),
  usual("Water temperature", :powertrain, 10),
  usual("Steering angle", :driver, 500),
  usual("Throttle position", :driver, 500),
]

fn usual(name: SensorName, system: System, top_rate: Rate) -> SensorDetails {
  SensorDetails { name, system, top_rate }
}
