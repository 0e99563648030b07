// The sensors that engineers can ask for.
import server/backend { User }
import ../share/sensor { SensorDetails }
import ./state { State }

pub data ListedSensor { key id: Text, details: SensorDetails, is_retired: Bool }

export query list(user: User, db: State) -> List<ListedSensor> {
  db.all_sensors(user)
    .map((id, saved) => ListedSensor { id, details: saved.details, is_retired: saved.is_retired })
}
