// The people and the data that scenes start from.
import server/scenarios { TestClient }
import ./people { invited }
import ./sensors { ListedSensor }

// Tea is the telemetry engineer, and Ann and Bo are engineers.
pub data Team { tea: TestClient, ann: TestClient, bo: TestClient }

pub fn Team.new() -> Team {
  team = Team { tea: invited("tea", :telemetry).0, ann: invited("ann").0, bo: invited("bo").0 }
  team.tea.send(Server.sensors.add_usual())
  team
}

pub fn Team.sensor(self, name: Str) -> ListedSensor {
  catalog = @tea.send(Server.sensors.list())
  copy (catalog.first_where(it => it.details.name == name) else panic("no such sensor"))
}
