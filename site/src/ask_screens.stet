// The screens where an engineer writes a request, or revises one.
import drafts
import editing { Draft }
import router
import ../../share/ask { Ask }
import ../../src/desk { Desk, Entry }
import ../../src/requests
import ./ask_fields { AskFields }
import ./common/verdict { Verdict }
import ./layout { Shell }

view NewRequestScreen(id: Text) at "/runs/{id}/ask" in Shell {
  live board = await Server.desk.get(id)
  var draft = Draft<Ask>.blank()

  <Heading text="Ask for a measurement" board={@board}/>
  <form
    class="ask"
    edits={edit @draft}
    key={id}
    on.submit={
      _ = await Server.requests.submit(id, form)
      router.push("/runs/{id}")
    }
  >
    <AskFields board={@board} wanted={edit @draft}/>
    <drafts.Autosave name="request"/>
  </form>
}

view ReviseScreen(id: Text, request_id: Text) at "/runs/{id}/revise/{request_id}" in Shell {
  live board = await Server.desk.get(id)

  <Heading text="Revise your request" board={@board}/>
  if @board.requests.first_where(it => it.entry.id == request_id and it.is_mine) is some(request) {
    // The form would quote an approved request against its own recording, and so call it free.
    if request.entry.status is :approved {
      <p class="alert warning">
        "“{request.entry.ask.title}” has been approved. Withdraw it before you change it."
      </p>
    } else {
      <Verdict request={request}/>
      if request.entry.priority is :high {
        <p class="alert warning">"This request's priority is High. Revising it makes it Normal."</p>
      }
      <ReviseForm board={@board} entry={request.entry}/>
    }
  } else {
    <p class="empty">"You have no such request on this run."</p>
  }
}

view ReviseForm(board: Desk, entry: Entry) {
  live id = board.run.id
  var draft = Draft.of(entry.ask)

  <form
    class="ask"
    edits={edit @draft}
    key={entry.id}
    on.submit={
      await Server.requests.revise(@id, entry.id, form)
      router.push("/runs/{@id}")
    }
  >
    <AskFields board={board} wanted={edit @draft}/>
    <drafts.Autosave name="revision"/>
  </form>
}

view Heading(text: Str, board: Desk) {
  <title>{text}</title>
  <header>
    <hgroup>
      <h1>{text}</h1><p><a href="/runs/{board.run.id}">{board.run.details.label()}</a></p>
    </hgroup>
  </header>
  if board.run.phase is not :open {
    <p class="alert warning">"This run takes no more requests."</p>
  }
}
