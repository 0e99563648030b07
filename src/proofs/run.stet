// How a decision changes a run's load.
part of run

proof fn same_needs_take_the_same_room(some_needs: [Need], others: [Need]) {
  require every need in some_needs { others.has(need) }
  require every need in others { some_needs.has(need) }
  claim plain_load(some_needs) == plain_load(others)

  logger.same_rates_take_the_same_room(some_needs, others)
}

proof fn load_is_the_others_plus_the_margin(run: Run, id: Text) {
  spec is_approved = run.requests.get(id)?.status == :approved
  claim run.granted_load()
    == plain_load(run.granted_to_others(id)) + if is_approved { run.plain_margin(id) } else { 0 }

  others = run.granted_to_others(id)
  if run.requests.get(id) is some(request) and request.status is :approved {
    same_needs_take_the_same_room(run.granted(), others + request.ask.needs)
    logger.costs_add_up(others, request.ask.needs)
  } else {
    same_needs_take_the_same_room(run.granted(), others)
  }
}

proof fn the_others_are_what_is_left(before: Run, after: Run, id: Text) {
  require after.differs_only_in(before, id) and after.requests.get(id)?.status != :approved
  claim after.granted_load() == plain_load(before.granted_to_others(id))

  same_needs_take_the_same_room(after.granted(), before.granted_to_others(id))
}

proof fn approving_adds_their_needs(before: Run, after: Run, ids: [Text]) {
  require after.is_after_approving(before, ids)
  claim after.granted_load() == plain_load(before.granted() + before.asked_by(ids))

  prove every need in after.granted() {
    before.granted().has(need) or before.asked_by(ids).has(need)
  }

  same_needs_take_the_same_room(after.granted(), before.granted() + before.asked_by(ids))
}

proof fn approving_one_adds_its_margin(before: Run, after: Run, id: Text) {
  require after.is_after_approving(before, [id])
  claim if before.requests.get(id)?.status != :approved {
    after.granted_load() == before.granted_load() + before.plain_margin(id)
  }

  approving_adds_their_needs(before, after, [id])
  if before.requests.get(id) is some(request) and request.status is not :approved {
    same_needs_take_the_same_room(before.granted(), before.granted_to_others(id))
    same_needs_take_the_same_room(
      before.granted() + request.ask.needs,
      before.granted_to_others(id) + request.ask.needs,
    )
    logger.costs_add_up(before.granted_to_others(id), request.ask.needs)
  }
}

proof fn swapping_leaves_their_needs(before: Run, after: Run, ids: [Text]) {
  require after.is_after_swapping(before, ids)
  claim after.granted_load() == before.load_after_swap(ids)

  same_needs_take_the_same_room(after.granted(), before.granted_after_swap(ids))
}
