// A run's requests, grouped by where they stand.
import ../../src/desk { Desk, ListedRequest }
import ./request_card { RequestCard }

pub view RequestBoard(board: Desk) {
  live waiting = board.requests.filter(it => it.entry.status is :waiting)
  live approved = board.requests.filter(it => it.entry.status is :approved)
  live left_out = board.requests.filter(it => it.entry.status is :deferred | :declined | :withdrawn)

  <p class="legend">
    <span><i class="recorded"></i>"Recorded for others anyway"</span>
    <span><i class="extra"></i>"For this request alone"</span>
    <span>"Costs are in samples/s"</span>
  </p>
  <div class="request-board">
    <Group
      id="waiting"
      heading="Waiting"
      empty="Nothing is waiting for a decision."
      board={board}
      requests={@waiting}
    />
    <Group
      id="approved"
      heading="On the logger"
      empty="Nothing has been approved."
      board={board}
      requests={@approved}
    />
    if not @left_out.is_empty() {
      <Group id="left-out" heading="Left out" board={board} requests={@left_out}/>
    }
  </div>
}

view Group(heading: Str, empty: Str = "", board: Desk, requests: List<ListedRequest>, ...div) {
  <div class="request-group" role="group" aria-label={heading} ...>
    <h2>"{heading} " <span class="badge">"{requests.size}"</span></h2>
    if requests.is_empty() { <p class="empty">{empty}</p> }
    <ul>
      for request in requests key request.entry.id {
        <RequestCard board={board} request={request}></RequestCard>
      }
    </ul>
  </div>
}
