// Who may see and do what. State's tables are private, so queries and mutations get their rows from
// these functions, and don't test the caller themselves.
//
// Everyone who can sign in is on the team, and may read all of its work. So a read only asks for a
// User, which an export that's open to visitors doesn't have. What's only for telemetry
// engineers and admins asks for Staff, and `User.of_staff` lets those read what anyone may.
part of state

// ## People

pub fn is_staff(user: User) -> Bool { user.role >= Role.telemetry.rank() }

pub fn State.name_of(self, _user: User, id: Str) -> Text { @names.get(id) else "" }

pub fn State.sender_of(self, _staff: Staff, invitee_id: Str) -> Text? { @senders.get(invitee_id) }

// Returns the ids of those whom they were the last to invite, and who haven't accepted.
pub fn State.invitees_of(self, _staff: Staff, sender_id: Str) -> List<Text> {
  @senders.all().to_map().filter((_, id) => id == sender_id).keys()
}

// ## Sensors

pub fn State.all_sensors(self, _user: User) -> Map<Text, Sensor> { @sensors.all().to_map() }

// Returns their ids.
pub fn State.sensors_named(self, _staff: Staff, name: Str) -> List<Text> {
  @sensors.all_with_key(it => it.name, name_as_read(name)).keys()
}

pub fn State.sensor(self, _user: User, id: Str) -> Sensor {
  @sensors.get(id) else fail calls.not_found("There's no such sensor.")
}

// Each sensor that's on the car and has a standing rate, at that rate.
pub fn State.standing_channels(self, _user: User) -> List<Need> {
  claim every need: Need { result.has(need) == @is_standing(need) }

  fitted = @sensors.all().to_map()
  var standing = List<Need>()
  for sensor_id, saved in fitted {
    invariant every need: Need {
      standing.has(need) == (@is_standing(need) and not _rest.has(need.sensor_id))
    }

    if not saved.is_retired and saved.details.standing_rate is some(rate) {
      standing.push(Need { sensor_id, rate })
    }
  }

  standing
}

// Retired sensors count too, so that one can always be put back.
pub fn State.standing_count(self) -> Int {
  @sensors.all().values().count(saved => saved.details.standing_rate is not none)
}

pub fn State.is_asked_for(self, sensor_id: Str) -> Bool {
  claim result == @has_request_for(sensor_id)

  @runs.count_by(it => it.sensor, sensor_id) > 0
}

// ## Runs

pub fn State.all_runs(self, _user: User) -> Map<Text, Run> { @runs.all().to_map() }

pub fn State.run(self, _user: User, id: Str) -> Run { @find_run(id) }

pub fn State.run_to_manage(self, _staff: Staff, id: Str) -> Run { @unlocked_run(id) }
pub fn State.run_to_ask_of(self, _user: User, id: Str) -> Run { @unlocked_run(id) }

fn State.unlocked_run(self, id: Str) -> Run {
  saved = @find_run(id)
  if saved.lock is not none {
    fail calls.invalid("This run's list is locked, so nothing on it can change.")
  }

  saved
}

fn State.find_run(self, id: Str) -> Run {
  @runs.get(id) else fail calls.not_found("There's no such run. It may have been deleted.")
}

// ## Requests

// The desk asks this, so that the page offers only what the server would allow.
pub fn allowed_actions(user: User, request: Request, phase: Phase) -> List<RequestAction> {
  if phase is :locked { return [] }
  RequestAction.all.filter(action => {
    role_refusal(action, is_staff(user), request.author_id == user.id) is none
      and status_refusal(action, request.status) is none
      and (phase is :open or action is not :revise)
  })
}

pub fn own_request(user: User, saved: Run, id: Str, action: RequestAction) -> Request {
  permitted_request(saved, id, action, user.id, is_staff(user))
}

pub fn request_to_decide(staff: Staff, saved: Run, id: Str, action: RequestAction) -> Request {
  permitted_request(saved, id, action, staff.id, true)
}

fn permitted_request(
  saved: Run,
  id: Str,
  action: RequestAction,
  user_id: Str,
  is_staff: Bool,
) -> Request {
  request = saved.requests.get(id) else fail calls.not_found("There's no such request.")
  if role_refusal(action, is_staff, request.author_id == user_id) is some(reason) {
    fail calls.forbidden(reason)
  }

  if status_refusal(action, request.status) is some(reason) {
    fail calls.invalid("“{request.ask.title}” {reason}")
  }

  request
}

table role_refusal(action: RequestAction, is_staff: Bool, is_author: Bool) -> Str? {
  :approve or :defer or :decline or :prioritize | true  | _     => none
  :approve or :defer or :decline or :prioritize | false | _     => "Only a telemetry engineer can decide that."
  :revise or :withdraw                          | _     | true  => none
  :revise or :withdraw                          | _     | false => "That isn't your request."
}

// Each reason follows the request's title. The first row that matches wins.
table status_refusal(action: RequestAction, status: Status) -> Str? {
  :revise     | :approved  => "has been approved. Withdraw it before you change it."
  :revise     | _          => none
  _           | :withdrawn => "has been withdrawn."
  :prioritize | _          => none
  :approve    | :approved  => "has already been approved."
  :approve    | _          => none
  :defer      | :deferred  => "has already been deferred."
  :defer      | _          => none
  _           | :declined  => "has already been declined."
  _           | _          => none
}

// ## For claims
// These never run, so they can't show a row to anyone.

pub spec fn State.saved_run(self, id: Str) -> Run? { @runs.row(id) }

pub spec fn State.saved_request(self, run_id: Str, id: Str) -> Request? {
  saved = try @runs.row(run_id)
  try saved.requests.get(id)
}

pub spec fn State.can_record(self, need: Need) -> Bool {
  @sensors.row(need.sensor_id) is some(fitted)
    and not fitted.is_retired
    and need.rate <= fitted.details.top_rate
}

pub spec fn State.is_standing(self, need: Need) -> Bool {
  @sensors.row(need.sensor_id) is some(fitted)
    and not fitted.is_retired
    and fitted.details.standing_rate == need.rate
}

pub spec fn State.is_missing(self, run_id: Str, need: Need) -> Bool {
  @is_standing(need)
    and @runs.row(run_id) is some(saved)
    and logger.highest_rate(saved.granted(), need.sensor_id) < need.rate
}

pub spec fn State.has_same_runs(self, before: State) -> Bool { identical(@runs, before.runs) }

pub spec fn State.has_request_for(self, sensor_id: Str) -> Bool {
  any run_id: Text { @runs.row(run_id) is some(saved) and saved.names(sensor_id) }
}

pub spec fn State.differs_only_in_run(self, before: State, id: Str) -> Bool {
  @runs.differs_only_at(before.runs, id) and identical(@sensors, before.sensors)
}

pub spec fn State.differs_only_in_request(self, before: State, run_id: Str, id: Str) -> Bool {
  @differs_only_in_run(before, run_id)
    and @runs.row(run_id) is some(now)
    and before.runs.row(run_id) is some(was)
    and now.differs_only_in(was, id)
}
