// How a request's sensors overlap with what's approved for others.
import ../../../share/logger { highest_rate }
import ../../../src/desk { Desk, ListedRequest }
import ./gauge { percent }

// `shared_rate` is the rate at which the sensor is recorded anyway, for the request whose title is
// `shared_with`. It's 0 if no other approved request needs the sensor.
pub data Share { rate: Int, shared_rate: Int = 0, shared_with: Text = "" }

pub fn Share.extra(self) -> Int { max(0, @rate - @shared_rate) }

pub data ApprovedRate { request_id: Text, title: Text, rate: Int }

// The approved requests that need this sensor, fastest first.
pub fn approved_rates(board: Desk, sensor_id: Str) -> List<ApprovedRate> {
  approved = board.requests.filter(request => request.entry.status is :approved)
  rates = approved.filter_map(request => {
    entry = request.entry
    need = try entry.ask.needs.first_where(it => it.sensor_id == sensor_id)
    some(ApprovedRate { request_id: entry.id, title: entry.ask.title, rate: need.rate })
  })

  rates.sorted_by(it => -it.rate)
}

// A card gives its own request's id as `apart_from`. What's on a form isn't approved, so it
// needn't.
pub fn share_of(board: Desk, sensor_id: Str, rate: Int, apart_from: Str? = none) -> Share {
  claim result.rate == rate

  // It's the highest rate at which another approved request needs the sensor.
  claim every other in board.requests {
    rate_for_others(other, apart_from, sensor_id) <= result.shared_rate
  }

  claim result.shared_rate == 0 or any other in board.requests {
    rate_for_others(other, apart_from, sensor_id) == result.shared_rate
      and other.entry.ask.title == result.shared_with
  }

  rates = approved_rates(board, sensor_id)
  fastest = rates.first_where(it => it.request_id != apart_from) else return Share { rate }
  Share { rate, shared_rate: fastest.rate, shared_with: fastest.title }
}

// The rate at which `other` has the sensor recorded, or 0 if it's the request itself.
spec fn rate_for_others(other: ListedRequest, apart_from: Str?, sensor_id: Str) -> Int {
  if other.entry.id == apart_from or other.entry.status is not :approved { return 0 }
  highest_rate(other.entry.ask.needs, sensor_id)
}

// The solid part is recorded for others anyway, and the hatched part is for this request alone.
pub view ShareBar(share: Share) {
  <div class="gauge" aria-hidden="true">
    <div class="recorded" style.width="{percent(share.rate - share.extra(), share.rate)}%"></div>
    <div class="extra" style.width="{percent(share.extra(), share.rate)}%"></div>
  </div>
}

pub fn if_approved(share: Share) -> Text {
  (extra, shared) = (share.extra().with_commas(), share.shared_rate.with_commas())
  if share.shared_rate == 0 { return "+{extra}, new" }
  if share.extra() == 0 { "already at {shared} Hz" } else { "+{extra}, up from {shared} Hz" }
}

pub fn if_withdrawn(share: Share) -> Text {
  shared = share.shared_rate.with_commas()
  if share.shared_rate == 0 { return "would stop" }
  if share.extra() == 0 { "would stay at {shared} Hz" } else { "would drop to {shared} Hz" }
}
