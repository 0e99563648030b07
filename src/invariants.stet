// What's true of all the saved rows, with one function for each rule. `State.invariants` calls them
// all, after every change and when a release first starts. They're written as those in rules.stet
// are.
part of state

// ## Standing rates

fn standing_rates_are_within_top_rates(
  before: State,
  after: State,
  edit checks: saved_state.Checks,
) {
  holds = after.sensors.all_new_values(
    before.sensors,
    saved => saved.details,
    details => (details.standing_rate else 1) <= details.top_rate,
  )
  kept = checks.keeps_rule("no standing rate is above its sensor's top rate", holds)
  proved require kept
}

fn standing_rates_fit_in_one_request(before: State, after: State, edit checks: saved_state.Checks) {
  holds = after.sensors.all_new_values(
    before.sensors,
    saved => saved.details.standing_rate,
    rate => rate is none or after.standing_count() <= most_standing,
  )
  kept = checks.keeps_rule("one request can ask for every standing rate", holds)
  proved require kept
}

// ## The capacity

fn approvals_never_exceed_capacity(before: State, after: State, edit checks: saved_state.Checks) {
  // A proof starts from any rows at all, so this lets off a run that was already overfull.
  holds = after.runs.all_changes(before.runs, (_, old_run, new_run) => {
    old_run?.fits() == false or new_run?.fits() != false
  })

  kept = checks.keeps_rule("what's approved never exceeds the capacity", holds)
  proved require kept

  // That also trusts `fits`. This says, by the plain arithmetic, that no run is ever overfull: none
  // is at a start, and no change makes one so.
  runs_fit_at_a_start(before, after, edit checks)
  proved require if before.has_no_overfull_run() and checks.have_passed() {
    after.has_no_overfull_run()
  }
}

// At a start, `before` is empty and `after` has whatever was saved. No mutation made those rows, so
// only a test can show that they fit. The rule above does test them, but the prover can't get from
// its closure to every run, as it can from this plain walk. Once there's a run in `before`, the
// walk is skipped.
fn runs_fit_at_a_start(before: State, after: State, edit checks: saved_state.Checks) {
  claim if checks.have_passed() and before.runs.size() == 0 { after.has_no_overfull_run() }

  holds = before.runs.size() > 0 or after.all_runs_fit()
  checks.guard_rule("the runs that a release starts with all fit", holds)
}

spec fn State.has_no_overfull_run(self) -> Bool {
  every id: Text {
    if @runs.row(id) is some(saved) { not saved.is_overfull() }
  }
}

fn State.all_runs_fit(self) -> Bool {
  claim if result { @has_no_overfull_run() }

  for saved in @runs.all().values() {
    if not saved.fits() { return false }
  }

  true
}

pub proof fn a_new_server_has_no_overfull_run() { claim State {}.has_no_overfull_run() }
