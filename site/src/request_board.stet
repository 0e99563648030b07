// A run's requests, grouped by where they stand.
import ../../share/ask { Status }
import ../../src/desk { Desk, ListedRequest }
import ./batch_bar { BatchBar }
import ./request_buttons { RequestButtons }
import ./request_card { RequestCard }

table Group | id: Literal | heading: Str    | if_empty: Str {
  waiting   | "waiting"   | "Waiting"       | "Nothing is waiting for a decision."
  approved  | "approved"  | "On the logger" | "Nothing has been approved."
  left_out  | "left-out"  | "Left out"      | ""
}

table group_of(status: Status) -> Group {
  :waiting                             => :waiting
  :approved                            => :approved
  :deferred or :declined or :withdrawn => :left_out
}

fn can_be_ticked(board: Desk, request: ListedRequest) -> Bool {
  board.run.phase is not :locked and request.entry.status is :waiting | :deferred | :declined
}

pub view RequestBoard(board: Desk) {
  var ticked_ids: List<Text> = []
  live batch =
    board.requests.filter(it => @ticked_ids.has(it.entry.id) and can_be_ticked(board, it))

  <p class="legend">
    <span><i class="recorded"></i>"Recorded for others anyway"</span>
    <span><i class="extra"></i>"For this request alone"</span>
    <span>"Costs are in samples/s"</span>
  </p>
  <div class="request-board">
    for group in Group.all {
      <RequestGroup group={group} board={board} ticked_ids={edit @ticked_ids}/>
    }
  </div>

  // It starts over at each tick, so that only other people's changes stop an approval.
  if not @batch.is_empty() {
    <BatchBar key={@ticked_ids.join(" ")} board={board} batch={@batch} on.clear={@ticked_ids = []}/>
  }
}

view RequestGroup(group: Group, board: Desk, edit ticked_ids: List<Text>) {
  live requests = board.requests.filter(it => group_of(it.entry.status) == group)

  fn set_ticked(id: Text, is_ticked: Bool) {
    @ticked_ids.retain(other => other != id)
    if is_ticked { @ticked_ids.push(id) }
  }

  if group is :waiting and board.run.phase is :locked { return }
  if group is :left_out and @requests.is_empty() { return }
  <div id={group.id} class="request-group" role="group" aria-label={group.heading}>
    <h2>"{group.heading} " <span class="badge">"{@requests.size}"</span></h2>
    if @requests.is_empty() { <p class="empty">{group.if_empty}</p> }
    <ul>
      for request in @requests key request.entry.id {
        <RequestCard board={board} request={request}>
          if can_be_ticked(board, request) {
            <label>
              <input
                type="checkbox"
                aria-label="Try with others: {request.entry.ask.title}"
                checked={@ticked_ids.has(request.entry.id)}
                on.change={set_ticked(request.entry.id, checked)}
              />
              "Try with others"
            </label>
          }
          <RequestButtons board={board} request={request}/>
        </RequestCard>
      }
    </ul>
  </div>
}
