// A button that asks before it acts. The question and its `detail` follow the desk while they show.
import widgets/dialog
import widgets/toasts

// `children` are the button's own label, and `accept` is that of the one that says yes.
pub view ConfirmButton(
  question: Str,
  accept: Str,
  is_destructive: Bool = false,
  detail: view(),
  children: view(),
  on.confirm,
  ...button,
) {
  var is_asking = false
  var is_accepted = false

  fn answer(is_yes: Bool) {
    @is_accepted = is_yes
    @is_asking = false
  }

  // The dialog goes with its button, as when a card moves or someone else locks the list.
  task decline_if_removed {
    on_exit(() => if @is_asking {
      answer(false)
      notice = "This page changed before you could answer “{question}”"
      toasts.show(notice, kind: :warning, duration: 0s)
    })

    // `on_exit` runs when the task ends, so this keeps it going until the button's removal stops
    // it.
    await until false
  }

  <button
    on.click={
      @is_asking = true
      await until not @is_asking
      if @is_accepted { await on.confirm() }
    }
    ...
  >
    children()
  </button>
  if @is_asking {
    <dialog.AlertDialog
      class="confirm"
      aria-label={question}
      aria-describedby="confirm-detail"
      on.close={answer(false)}
    >
      <h2>{question}</h2>
      <div id="confirm-detail" aria-live="polite">detail()</div>
      <div class="confirm-buttons">
        <button autofocus on.click={answer(false)}>"Cancel"</button>
        <button class={if is_destructive { "danger" } else { "primary" }} on.click={answer(true)}>
          {accept}
        </button>
      </div>
    </dialog.AlertDialog>
  }
}
