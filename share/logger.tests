fn need(sensor_id: Str, rate: Rate) -> Need { Need { sensor_id, rate } }

expect load([]) == 0

test "each sensor counts once, at its highest rate" {
  expect load([need("pitot", 100), need("damper", 500), need("pitot", 200), need("pitot", 50)])
    == 700
  expect load([need("pitot", 200), need("pitot", 200)]) == 200
}

test "a need costs only what isn't recorded already" {
  recorded = [need("pitot", 200)]
  expect extra_cost(recorded, [need("pitot", each(1, 200))]) == 0
  expect extra_cost(recorded, [need("pitot", 500)]) == 300
  expect extra_cost(recorded, [need("pitot", 100), need("damper", 50)]) == 50
}

test "needs that are added together share their recording too" {
  expect extra_cost([need("pitot", 100)], [need("pitot", 300), need("pitot", 500)]) == 400
}

// There are few sensors, so that drawn needs often share one.
type Probe = pitot | damper | brake

test "the load matches a plain model" (drawn: List<(Probe, Rate)>) {
  var expected = 0
  for probe in Probe.all {
    expected += drawn.filter(pair => pair.0 == probe).map(pair => Int(pair.1)).max() else 0
  }

  expect load(drawn.map(pair => need(pair.0.name, pair.1))) == expected
}
