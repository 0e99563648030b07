// One request, with what it would add or free, sensor by sensor.
import avatar { Avatar }
import icons { Icon }
import widgets/relative_time { RelativeTime }
import ../../share/logger { Need }
import ../../src/desk { Desk, Entry, ListedRequest }
import ./gauge { percent }
import ./sharing { Share }

// `children` are its buttons.
pub view RequestCard(board: Desk, request: ListedRequest, children: view()) {
  live entry = request.entry

  <li class="card request is-{@entry.status.name}" tabindex="-1">
    <header>
      <div>
        <h3>{@entry.ask.title}</h3>
        if @entry.priority is not :normal {
          <p class="priority badge" class.primary={@entry.priority is :high}>
            <Icon name={if @entry.priority is :high { icons.arrow_up } else { icons.arrow_down }}/>
            "{@entry.priority.label} priority"
          </p>
        }
        <p class="byline">
          <Avatar name={request.author}/>
          <span>
            if request.is_mine { <strong>"You"</strong> } else { {request.author} }
            " · "
            <RelativeTime at={request.asked_at} is_past={true}/>
          </span>
        </p>
      </div>
      <Price request={request} free={sharing.free_room(board)}/>
    </header>
    if not @entry.ask.purpose.is_blank() { <p class="purpose">{@entry.ask.purpose}</p> }
    <ul class="needs">
      for need in @entry.ask.needs { <NeedLine board={board} entry={@entry} need={need}/> }
    </ul>
    if sharing.is_unmeasurable(board, @entry) {
      <p class="warning">
        if @entry.status is :approved {
          "The car can't measure this, so the list can't be locked while it's approved."
        } else {
          "The car can't measure this, so it can't be approved."
        }
      </p>
    }
    <Verdict request={request}/>
    <footer class="row">children()</footer>
  </li>
}

// Why a request is left out, if it is.
pub view Verdict(request: ListedRequest) {
  live status = request.entry.status

  if @status is :deferred | :declined | :withdrawn {
    <p class="verdict">
      <span class="badge" class.warning={@status is :deferred} class.danger={@status is :declined}>
        {@status.label}
      </span>
      " {request.note}"
    </p>
  }
}

view Price(request: ListedRequest, free: Int) {
  live margin = request.margin
  live asked = request.entry.ask.needs.sum(need => Int(need.rate))

  if request.entry.status is :approved {
    <p class="price"><strong>{@margin.with_commas()}</strong><small>"freed if withdrawn"</small></p>
  } else if @margin == 0 {
    <p class="price success"><strong>"Free"</strong><small>"already recorded"</small></p>
  } else if @margin > free {
    <p class="price danger">
      <strong>"+{@margin.with_commas()}"</strong>
      <small>"{(@margin - free).with_commas()} too many"</small>
    </p>
  } else {
    <p class="price">
      <strong>"+{@margin.with_commas()}"</strong>
      <small>"of {@asked.with_commas()} asked for"</small>
    </p>
  }
}

view NeedLine(board: Desk, entry: Entry, need: Need) {
  live share = sharing.share_of(board, entry.id, need.sensor_id, need.rate)

  <li>
    <span class="sensor">
      {sharing.sensor_details(board, need.sensor_id).name}
      if sharing.obstacle(board, need) is some(obstacle) {
        <span class="warning">" ({obstacle.mark})"</span>
      }
    </span>
    <span class="rate">"{need.rate.with_commas()} Hz"</span>
    <ShareBar share={@share}/>
    <small
      class="effect"
      data-tip={
        if @share.shared_rate > 0 {
          "“{@share.shared_with}” has it at {@share.shared_rate.with_commas()} Hz"
        }
      }
    >
      if entry.status is :approved { {if_withdrawn(@share)} } else { {if_approved(@share)} }
    </small>
  </li>
}

// The solid part is recorded for others anyway, and the hatched part is for this request alone.
pub view ShareBar(share: Share) {
  <div class="gauge" aria-hidden="true">
    <div class="recorded" style.width="{percent(share.rate - share.extra(), share.rate)}%"></div>
    <div class="extra" style.width="{percent(share.extra(), share.rate)}%"></div>
  </div>
}

pub fn if_approved(share: Share) -> Text {
  (extra, shared) = (share.extra().with_commas(), share.shared_rate.with_commas())
  if share.shared_rate == 0 { return "+{extra}, new" }
  if share.extra() == 0 { "already at {shared} Hz" } else { "+{extra}, up from {shared} Hz" }
}

fn if_withdrawn(share: Share) -> Text {
  shared = share.shared_rate.with_commas()
  if share.shared_rate == 0 { return "would stop" }
  if share.extra() == 0 { "would stay at {shared} Hz" } else { "would drop to {shared} Hz" }
}
