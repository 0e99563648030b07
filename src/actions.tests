// Tries every action from every status, by each kind of person, in each phase of a run. The tables
// here are written from NOTES.md, and not from those in access.stet.
import calls { Seen }
import server/scenarios { TestClient }
import ../share/ask { RequestAction, Status }
import ../share/run_details { Phase }
import ./decisions
import ./desk
import ./helpers/accounts { signed_in }
import ./helpers/team { Team }
import ./helpers/waiting { let_the_day_pass }
import ./main { play }

table actions_from(status: Status) -> List<RequestAction> {
  :waiting   => [:approve, :defer, :decline, :prioritize, :revise, :withdraw]
  :approved  => [:defer, :decline, :prioritize, :withdraw]
  :deferred  => [:approve, :decline, :prioritize, :revise, :withdraw]
  :declined  => [:approve, :defer, :prioritize, :revise]
  :withdrawn => [:revise]
}

type Caller = author | other_engineer | telemetry | admin | author_in_telemetry

table actions_by(caller: Caller) -> List<RequestAction> {
  :author              => [:revise, :withdraw]
  :other_engineer      => []
  :telemetry or :admin => [:approve, :defer, :decline, :prioritize]
  :author_in_telemetry => [:approve, :defer, :decline, :prioritize, :revise, :withdraw]
}

table actions_while(phase: Phase) -> List<RequestAction> {
  :open   => [:approve, :defer, :decline, :prioritize, :revise, :withdraw]
  :passed => [:approve, :defer, :decline, :prioritize, :withdraw]
  :locked => []
}

table status_after(action: RequestAction) -> Status? {
  :approve    => :approved
  :defer      => :deferred
  :decline    => :declined
  :prioritize => none
  :revise     => :waiting
  :withdraw   => :withdrawn
}

fn act(team: Team, client: TestClient, run_id: Str, id: Text, action: RequestAction) {
  match action {
    :approve => client.send(team.approval(run_id, [id]))
    :defer => client.send(team.deferral(run_id, id, "Later."))
    :decline => client.send(team.declining(run_id, id))
    :prioritize =>
      client.send(Server.decisions.set_priority(run_id, Seen.of(team.entry(run_id, id)), :high))
    :revise => _ = client.send(team.revision(run_id, id, [("Yaw rate", 2)]))
    :withdraw => client.send(team.withdrawal(run_id, id))
  }
}

fn request_that_is(team: Team, author: TestClient, run_id: Str, status: Status) -> Text {
  id = team.submit(author, run_id, "Balance", [("Yaw rate", 1)])
  match status {
    :waiting => {}
    :approved => act(team, team.tea, run_id, id, :approve)
    :deferred => act(team, team.tea, run_id, id, :defer)
    :declined => act(team, team.tea, run_id, id, :decline)
    :withdrawn => act(team, author, run_id, id, :withdraw)
  }

  id
}

data Trial { caller: Caller, action: RequestAction, id: Text }

test "each action is offered and accepted just when it should be" with scenarios {
  set_time_limit(2m)
  (status, phase) = (each(Status.all), each(Phase.all))
  play(() => {
    team = Team()
    (fp1, clients) = (team.plan("FP1"), [team.ann, team.bo, team.tea, signed_in("admin"), team.tea])
    trials = Caller.all.flat_map(caller => RequestAction.all.map(action => {
      author = if caller is :author_in_telemetry { team.tea } else { team.ann }
      Trial { caller, action, id: request_that_is(team, author, fp1, status) }
    }))

    if phase is :passed { let_the_day_pass() }
    if phase is :locked { team.tea.send(team.locking(fp1)) }
    for at, trial in trials {
      (client, action) = (clients[Int(trial.caller)], trial.action)
      is_allowed = actions_from(status).has(action)
        and actions_by(trial.caller).has(action)
        and actions_while(phase).has(action)
      before = client.send(Server.desk.get(fp1))
      expect (trial, before.requests[at].actions.has(action)) == (trial, is_allowed)

      var expected = before.requests.map(it => it.entry.status)
      if is_allowed {
        act(team, client, fp1, trial.id, action)
        expected[at] = status_after(action) else expected[at]
        expect team.desk(fp1).requests.map(it => it.entry.status) == expected
      } else {
        expect act(team, client, fp1, trial.id, action) fails e and e.kind is :forbidden | :invalid
        expect client.send(Server.desk.get(fp1)) == before
      }
    }
  })
}
