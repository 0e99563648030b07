// One request, with what it would add or free, sensor by sensor.
import avatar { Avatar }
import icons { Icon }
import widgets/relative_time { RelativeTime }
import ../../share/logger { Need }
import ../../src/desk { Desk, Entry, ListedRequest }
import ./common/desk_sensors
import ./common/room
import ./common/sharing { ShareBar, if_approved, if_withdrawn }
import ./common/verdict { Verdict }

// `children` are its buttons.
pub view RequestCard(board: Desk, request: ListedRequest, children: view()) {
  live entry = request.entry

  <li class="card request is-{@entry.status.name}" tabindex="-1">
    <header>
      <div>
        <h3>{@entry.ask.title}</h3>
        if @entry.priority is not :normal {
          <p class="priority badge" class.primary={@entry.priority is :high}>
            <Icon name={if @entry.priority is :high { icons.arrow_up } else { icons.arrow_down }}/>
            "{@entry.priority.label} priority"
          </p>
        }
        <p class="byline">
          <Avatar name={request.author}/>
          <span>
            if request.is_mine { <strong>"You"</strong> } else { {request.author} }
            " · "
            <RelativeTime at={request.asked_at} is_past={true}/>
          </span>
        </p>
      </div>
      <Price request={request} free={room.free_room(board)}/>
    </header>
    if not @entry.ask.purpose.is_blank() { <p class="purpose">{@entry.ask.purpose}</p> }
    <ul class="needs">
      for need in @entry.ask.needs { <NeedLine board={board} entry={@entry} need={need}/> }
    </ul>
    if desk_sensors.is_unmeasurable(board, @entry) {
      <p class="warning">
        if @entry.status is :approved {
          "The car can't measure this, so the list can't be locked while it's approved."
        } else {
          "The car can't measure this, so it can't be approved."
        }
      </p>
    }
    <Verdict request={request}/>
    <footer class="row">children()</footer>
  </li>
}

view Price(request: ListedRequest, free: Int) {
  live margin = request.margin
  live asked = request.entry.ask.needs.sum(need => Int(need.rate))

  if request.entry.status is :approved {
    <p class="price"><strong>{@margin.with_commas()}</strong><small>"freed if withdrawn"</small></p>
  } else if @margin == 0 {
    <p class="price success"><strong>"Free"</strong><small>"already recorded"</small></p>
  } else if @margin > free {
    <p class="price danger">
      <strong>"+{@margin.with_commas()}"</strong>
      <small>"{(@margin - free).with_commas()} too many"</small>
    </p>
  } else {
    <p class="price">
      <strong>"+{@margin.with_commas()}"</strong>
      <small>"of {@asked.with_commas()} asked for"</small>
    </p>
  }
}

view NeedLine(board: Desk, entry: Entry, need: Need) {
  live share = sharing.share_of(board, need.sensor_id, need.rate, apart_from: entry.id)

  <li>
    <span class="sensor">
      {desk_sensors.get(board, need.sensor_id).details.name}
      if desk_sensors.obstacle(board, need) is some(obstacle) {
        <span class="warning">" ({obstacle.mark})"</span>
      }
    </span>
    <span class="rate">"{need.rate.with_commas()} Hz"</span>
    <ShareBar share={@share}/>
    <small
      class="effect"
      data-tip={
        if @share.shared_rate > 0 {
          "“{@share.shared_with}” has it at {@share.shared_rate.with_commas()} Hz"
        }
      }
    >
      if entry.status is :approved { {if_withdrawn(@share)} } else { {if_approved(@share)} }
    </small>
  </li>
}
