import calls { Edit, Seen }
import test_tabs { css }
import server/access_test { Customer }
import server/scenarios { TestClient, anonymous }
import server/two_worlds
import ../share/ask { Ask, Priority }
import ../share/logger { Need }
import ../share/sensor { SensorDetails }
import ./decisions
import ./desk { Entry }
import ./helpers/accounts { invited, signed_in }
import ./helpers/team { Team, monza }
import ./main { play }
import ./people
import ./requests
import ./runs
import ./sensors

// This fails if a user can see or change what's another's, or use what's only for staff. It finds
// each export by itself. What the whole team is meant to share is listed here.
test "each route keeps users apart" with scenarios {
  set_time_limit(5m)
  access_test.run(play, set_up_users, [
    :shared("/_calls/account/join"),
    :shared("/_calls/reset/*"),
    :shared("/_calls/desk/*"),
    :shared("/_calls/requests/submit"),
    :shared_input("POST /_calls/requests/revise", "sensor_id"),
    :shared("/_calls/runs/list"),
    :shared("/_calls/sensors/list"),
  ])
}

// The test above lets a `:shared` route send anything. This one plays a scene twice, changing only
// a secret, and fails if any route then sends an outsider something different.
test "only staff can tell what a member's email address is" with scenarios {
  set_time_limit(5m)
  two_worlds.run(play, worlds => {
    (admin, (bo, _)) = (signed_in("admin"), invited("bo"))
    ask_revise_and_withdraw(admin, bo, "bo")
    _ = worlds.secretly_either(
      owner: admin,
      outsiders: [bo, anonymous()],
      () => admin.post_call(Server.people.invite("Ann", "ann@example.com", :engineer)),
      () => admin.post_call(Server.people.invite("Ann", "amy@example.com", :engineer)),
    )
  })
}

// The secret above belongs to someone who has done nothing yet, and so is on no desk.
test "an engineer isn't sent the address of a request's author, or of who locked a run"
    with scenarios, test_tabs {
  play(() => {
    team = Team()
    fp1 = team.busy_run()
    anns = team.id_of(fp1, "Aero map")
    refusal = team.bo.post_call(team.withdrawal(fp1, anns))
    expect refusal.status() == 403 and not refusal.contains("@example.com")
    team.tea.send(team.locking(fp1))
    refusal_after_lock = team.bo.post_call(team.withdrawal(fp1, anns))
    expect refusal_after_lock.status() == 400 and not refusal_after_lock.contains("@example.com")

    for (client, may_see) in [(team.bo, false), (team.tea, true)] {
      tab = client.open_tab("/runs/{fp1}")
      expect tab.has_text(css("main"), "Locked by tea")
      for path in ["/", "/sensors", "/account", "/people"] { tab.visit(path) }
      expect tab.received_text().contains("@example.com") == may_see
    }
  })
}

// List what a lower role may use after `except`, so that a route that's added later is refused too.
const only_for_admins = """
  /_calls/people/* except /_calls/people/list /_calls/people/invite /_calls/people/withdraw
  /_calls/people/set_disabled
  """

// This is called for each of two users, on one server. If the test can't make an export work, it
// prints a line to add here, and a release waits for that.
fn set_up_users(name: Str) -> Customer {
  (user, signed_out, admin) = (invited(name).0, invited("old-{name}").0, signed_in("admin"))
  expect signed_out.post("/_calls/sign_out", "").status() == 204
  ((clerk, _), (leaver, leaver_id)) =
    (invited("clerk-{name}", :telemetry), invited("left-{name}", :telemetry))
  ask_revise_and_withdraw(admin, user, name)
  Customer {
    people: [user],
    staff: [copy admin, copy clerk],  // They may see every user's data.
    staff_only: [
      "/_calls/people/*",
      "/_calls/decisions/*",
      "/_calls/requests/add_standing",
      "/_calls/suggestions/*",
      "/_calls/sensors/* except /_calls/sensors/list",
      "/_calls/runs/* except /_calls/runs/list",
    ],
    refused: [(signed_out, "/_calls/account/my_name"), (clerk, only_for_admins)],
    leavers: [(leaver, admin.new_call(Server.people.set_disabled(leaver_id, true)))],
  }
}

// These calls only work with ids that agree, which the tests above can't make up.
fn ask_revise_and_withdraw(admin: TestClient, engineer: TestClient, name: Str) {
  sensor_id = admin.send(Server.sensors.add(SensorDetails { name, system: :aero, top_rate: 500 }))
  run_id = admin.send(Server.runs.plan(monza(name)))
  wanted = Ask { title: name, needs: [Need { sensor_id, rate: 100 }] }
  id = engineer.send(Server.requests.submit(run_id, wanted))
  var entry = Entry { id, ask: wanted, status: :waiting, priority: :normal }
  for priority in Priority.all {
    admin.send(Server.decisions.set_priority(run_id, Seen.of(entry), priority))
    entry.priority = priority
  }

  engineer.send(Server.requests.withdraw(run_id, Seen.of(entry)))
  _ = engineer.send(Server.requests.revise(run_id, id, Edit.of(wanted, wanted)))
}
