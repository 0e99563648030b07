// Saved rows, for the tests that need no server.
import time
import ../../share/ask { Ask, Status }
import ../../share/logger { Need }
import ../../share/run_details { RunDetails }
import ../run { Request, Run }

pub fn request_for(author_id: Str, needs: [(Str, Int)], status: Status = :waiting) -> Request {
  ask = Ask { title: "A test", needs: needs.map(((sensor_id, rate)) => Need { sensor_id, rate }) }
  Request { author_id, asked_at: Moment.epoch(), ask, status }
}

pub fn empty_run(capacity: Int) -> Run {
  day = time.date(Moment.epoch())
  Run { details: RunDetails { name: "FP1", circuit: "Monza", day, capacity } }
}
