// The dialog that plans a run, or edits one.
import editing { Draft }
import router
import widgets/dialog
import ../../share/run_details { RunDetails }
import ../../src/runs { RunSummary }
import ./common/forms { Field, FormButtons }

// A new run is usually at the same circuit as the latest, with the same logger.
pub view NewRunDialog(latest: RunDetails?, on.close) {
  var draft = Draft<RunDetails>.blank().preset((edit new) => if latest is some(details) {
    new.circuit.set(details.circuit)
    new.capacity.set(details.capacity)
  })

  <dialog.Dialog aria-label="New run" on.close={on.close()}>
    <h2>"New run"</h2>
    <form
      edits={edit @draft}
      key={1}
      on.submit={
        id = await Server.runs.plan(form)
        router.push("/runs/{id}")
      }
    >
      <RunFields details={edit @draft}/>
      <FormButtons accept="Open for requests" on.cancel={on.close()}/>
    </form>
  </dialog.Dialog>
}

pub view EditRunDialog(run: RunSummary, on.close) {
  var draft = Draft.of(run.details)

  <dialog.Dialog aria-label="This run" on.close={on.close()}>
    <h2>"This run"</h2>
    <form
      edits={edit @draft}
      key={run.id}
      on.submit={
        await Server.runs.update(run.id, form)
        on.close()
      }
    >
      <RunFields details={edit @draft}/>
      <FormButtons accept="Save" on.cancel={on.close()}/>
    </form>
  </dialog.Dialog>
}

view RunFields(edit details: Draft<RunDetails>) {
  <Field label="Name" placeholder="FP1, run 2" value={edit @details.name} required/>
  <Field label="Circuit" placeholder="Monza" value={edit @details.circuit} required/>
  <Field label="Day" type="date" value={edit @details.day} required/>
  <Field
    label="Logger capacity, in samples/s"
    inputmode="numeric"
    value={edit @details.capacity}
    required
  />
}
