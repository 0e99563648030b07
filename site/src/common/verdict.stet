// Why a request is left out, if it is. Its card shows this, and so does its revision's form.
import ../../../src/desk { ListedRequest }

pub view Verdict(request: ListedRequest) {
  live status = request.entry.status

  if @status is :deferred | :declined | :withdrawn {
    <p class="verdict">
      <span class="badge" class.warning={@status is :deferred} class.danger={@status is :declined}>
        {@status.label}
      </span>
      " {request.note}"
    </p>
  }
}
