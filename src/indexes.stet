// How rows are found by something other than their id.
part of state

// Finds the sensors whose names read the same.
pub data SensorIndexes { name: store.Index<Text> }

pub SensorIndexes is store.Indexes<Text, Sensor> {
  fn add_keys(edit self, _id: Text, saved: Sensor) {
    // A rule keeps new names apart. A unique index would stop the server if two saved ones matched.
    @name.add(name_as_read(saved.details.name))
  }
}

// Names that a reader can't tell apart give the same text, whatever their capitals and spaces.
fn name_as_read(name: Str) -> Text {
  drawn = unicode.split_where(name, unicode.is_default_ignorable).join("")
  unicode.name_key(unicode.words(drawn).join(""))
}

// Finds the runs whose requests name a sensor.
pub data RunIndexes { sensor: store.Index<Text> }

pub RunIndexes is store.Indexes<Text, Run> {
  fn add_keys(edit self, _id: Text, saved: Run) {
    claim every id: Text {
      @sensor.has(id) == ((old @sensor).has(id) or saved.names(id))
    }

    for _, request in saved.requests {
      invariant every id: Text {
        @sensor.has(id)
          == ((old @sensor).has(id)
            or any done, other in saved.requests { not _rest.has(done) and other.names(id) })
      }

      spec earlier = @sensor
      for at, need in request.ask.needs {
        invariant every id: Text {
          @sensor.has(id)
            == (earlier.has(id) or any done in request.ask.needs[..at] { done.sensor_id == id })
        }

        @sensor.add(need.sensor_id)
      }
    }
  }
}
