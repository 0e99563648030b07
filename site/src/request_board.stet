// A run's requests, grouped by where they stand.
import ../../share/ask { Status }
import ../../src/desk { Desk, Entry, ListedRequest }
import ../../src/suggestions { Suggestion }
import ./batch_bar { BatchBar }
import ./request_buttons { RequestButtons }
import ./request_card { RequestCard }
import ./suggest_button { SuggestButton }

table Group | id: Literal | heading: Str    | if_empty: Str {
  waiting   | "waiting"   | "Waiting"       | "Nothing is waiting for a decision."
  approved  | "approved"  | "On the logger" | "Nothing has been approved."
  left_out  | "left-out"  | "Left out"      | ""
}

table group_of(status: Status) -> Group {
  :waiting                             => :waiting
  :approved                            => :approved
  :deferred or :declined or :withdrawn => :left_out
}

fn cards_of(board: Desk, group: Group) -> List<ListedRequest> {
  var cards = board.requests.filter(it => group_of(it.entry.status) == group)
  if group is :waiting { cards.sort_by(it => (Int(it.entry.priority), it.asked_at)) }
  cards
}

fn can_be_ticked(board: Desk, request: ListedRequest) -> Bool {
  board.run.phase is not :locked and request.entry.status is not :withdrawn
}

// Behind the other tab it's only hidden, so that the ticks, their bar and a suggestion that's on
// its way all go on following the desk.
pub view RequestBoard(board: Desk, is_shown: Bool) {
  // A tick is for a request as it stood, so a batch can't undo a later decision on it.
  var ticked: List<Entry> = []
  var choice_number = 0  // goes up whenever this person sets the ticks, by hand or by a suggestion
  var suggested: Suggestion? = none
  live entries = board.requests.map(it => it.entry)
  live batch = board.requests.filter(it => @ticked.has(it.entry) and can_be_ticked(board, it))

  // Otherwise a tick would come back if its request were changed and then changed back.
  task drop_old_ticks {
    restart on @entries

    @ticked.retain(entry => @entries.has(entry))
  }

  // That there was nothing to change is only known of the desk as it stood.
  task drop_old_suggestion {
    restart on board

    if @batch.is_empty() { @suggested = none }
  }

  fn set_ticks(ticks: List<Entry>, suggestion: Suggestion? = none) {
    @ticked = ticks
    @suggested = suggestion
    @choice_number += 1
  }

  fn toggle(entry: Entry) {
    set_ticks(
      if @ticked.has(entry) { @ticked.filter(it => it != entry) } else { @ticked + [entry] }
    )
  }

  <div class="requests-tab" hidden={not is_shown}>
    if board.is_staff and board.run.phase is not :locked {
      <SuggestButton
        board={board}
        shown={@suggested}
        on.suggest={set_ticks(value.ticks, suggestion: value)}
      />
    }
    <p class="legend">
      <span><i class="recorded"></i>"Recorded for others anyway"</span>
      <span><i class="extra"></i>"For this request alone"</span>
      <span>"Costs are in samples/s"</span>
    </p>
    <div class="request-board">
      for group in Group.all if is_shown {
        <RequestGroup group={group} board={board} ticked={@ticked} on.toggle={toggle(value)}/>
      }
    </div>

    // It starts over at each choice, so that only other people's changes stop an approval.
    if not @batch.is_empty() {
      <BatchBar
        key={@choice_number}
        board={board}
        batch={@batch}
        suggested={@suggested}
        on.clear={set_ticks([])}
      />
    }
  </div>
}

view RequestGroup(group: Group, board: Desk, ticked: List<Entry>, on.toggle: Entry) {
  live requests = cards_of(board, group)

  if group is :waiting and board.run.phase is :locked { return }
  if group is :left_out and @requests.is_empty() { return }
  <div id={group.id} class="request-group" role="group" aria-label={group.heading}>
    <h2>"{group.heading} " <span class="badge">"{@requests.size}"</span></h2>
    if @requests.is_empty() { <p class="empty">{group.if_empty}</p> }
    <ul>
      for request in @requests key request.entry.id {
        <RequestCard board={board} request={request}>
          if can_be_ticked(board, request) {
            label = if group is :approved { "Try taking off" } else { "Try with others" }
            <label>
              <input
                type="checkbox"
                aria-label="{label}: {request.entry.ask.title}"
                checked={ticked.has(request.entry)}
                on.change={on.toggle(request.entry)}
              />
              {label}
            </label>
          }
          <RequestButtons board={board} request={request}/>
        </RequestCard>
      }
    </ul>
  </div>
}
