import ./helpers/rows { empty_run, request_for }

// Together these take 1,100 samples/s, though they ask for 1,400.
fn busy_run(capacity: Int) -> Run {
  var run = empty_run(capacity)
  run.requests["aero"] = request_for("ann", [("pitot", 500), ("ride", 100)])
  run.requests["ride"] = request_for("bo", [("pitot", 200), ("ride", 400)])
  run.requests["brake"] = request_for("cy", [("disc", 200)])
  run
}

test "approvals can fill the logger exactly" {
  var run = busy_run(1_100)
  run.approve(["aero", "ride", "brake"])
  expect run.load() == 1_100
}

test "requests that each fit, but not together, are all refused" {
  var run = busy_run(899)
  expect run.approve(["aero", "ride"]) fails e
    and e.message == "There's no room. That would add 900 samples/s, and only 899 are free."
  expect run == busy_run(899)
  run.approve([each("aero", "ride")])
  expect run.load() == 600
}

test "leaving one out lowers a sensor only as far as the next request needs it" {
  var run = busy_run(1_100)
  run.approve(["aero", "ride"])
  run.leave_out("aero", each(:withdrawn, :deferred, :declined), "")
  expect run.channels().get("pitot") == 200 and run.channels().get("ride") == 400
  expect run.load() == 600
}

test "of two requests at the same rate, withdrawing one frees nothing" {
  var run = busy_run(200)
  run.requests["twin"] = request_for("di", [("disc", 200)])
  run.approve(["brake", "twin"])
  run.leave_out(each("brake", "twin"), :withdrawn, "")
  expect run.load() == 200
}

test "the capacity can come down to the load, and no further" {
  var run = busy_run(1_100)
  run.approve(["aero"])
  expect run.set_details(empty_run(599).details) fails _
  run.set_details(empty_run(600).details)
  expect run.details.capacity == 600
}

test "a run that was saved with over 300 requests takes no new one, and its own can be decided" {
  var run = empty_run(100)
  for i in 0..720 { run.requests["{i}"] = request_for("ann", [("pitot", 100)]) }
  expect run.add("new", request_for("bo", [("pitot", 1)])) fails e and e.message.contains("is full")
  run.approve(["719"])
  expect run.requests.size == 720 and run.load() == 100
}
