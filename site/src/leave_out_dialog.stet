// The dialog in which telemetry defers or declines a request, with a note for its author.
import calls { Seen }
import widgets/dialog
import ../../src/decisions
import ../../src/desk { Entry }
import ./common/forms { FormButtons }

pub table LeavingOut | verb: Str | note_label: Str       | is_note_required: Bool {
  defer              | "Defer"   | "Note for its author" | false
  decline            | "Decline" | "Reason"              | true
}

pub view LeaveOutDialog(how: LeavingOut, run_id: Text, seen: Seen<Entry>, on.close) {
  <dialog.Dialog aria-label="{how.verb} a request" on.close={on.close()}>
    <h2>"{how.verb} “{seen.value.ask.title}”"</h2>
    <form
      on.submit={
        match how {
          :defer => await Server.decisions.defer(run_id, seen, form)
          :decline => await Server.decisions.decline(run_id, seen, form)
        }

        on.close()
      }
    >
      <div>
        <label>
          "{how.note_label}" <textarea name="note" required={how.is_note_required}></textarea>
        </label>
      </div>
      <FormButtons accept="{how.verb} it" on.cancel={on.close()}/>
    </form>
  </dialog.Dialog>
}
