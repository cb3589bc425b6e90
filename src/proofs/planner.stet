// What the planner's claims mean, and why planning keeps the promises in promises.stet.
part of planner

// Planning never invents, changes or loses a contact's answer.
pub spec fn same_answers(before: State, after: State) -> Bool {
  every key: (Text, Text) {
    (earlier, later) = (before.jobs.row(key), after.jobs.row(key))
    identical(earlier, later) or not (is_answered(earlier) or is_answered(later))
  }
}

spec fn is_answered(job: Job?) -> Bool { job?.status is some(:agreed(_) | :refused) }

// Nor does it give back a favor, except by withdrawing an offer.
spec fn same_used_favors(before: State, after: State) -> Bool {
  every key: (Text, Text) {
    if before.jobs.row(key) is some(had) and had.status is not :offered {
      after.jobs.row(key) is some(job)
        and job.introducer == had.introducer
        and job.offered_at == had.offered_at
        and job.status is not :offered
    }
  }
}

// Nor does it claim a job for a member.
spec fn claims_no_job(before: State, after: State) -> Bool {
  every key: (Text, Text) {
    after.jobs.row(key)?.status is not some(:claimed)
      or identical(after.jobs.row(key), before.jobs.row(key))
  }
}

// And all that it changes in a target is the progress.
spec fn same_targets(before: State, after: State) -> Bool {
  every key: (Text, Text) {
    if before.targets.row(key) is some(had) {
      after.targets.row(key) is some(target) and target.only_progressed_from(had)
    } else {
      after.targets.row(key) is none
    }
  }
}

// What each stage of planning keeps to, and so the whole of it.
spec fn is_planning(before: State, after: State, board: Str) -> Bool {
  opaque
  identical(before.seats, after.seats)
    and identical(before.former_advisers, after.former_advisers)
    and identical(before.contacts, after.contacts)
    and same_answers(before, after)
    and same_used_favors(before, after)
    and same_targets(before, after)
    and after.has_same_other_boards(before, board)
    and adds_only_offers(before, after, board)
    and after.stays_within_favors(before, board)
    and (after.approaches_nobody_twice(board) or not before.approaches_nobody_twice(board))
}

// Planning never claims a job for a member, or makes up one that has ended.
spec fn adds_only_offers(before: State, after: State, board: Str) -> Bool {
  every id: Text {
    (earlier, later) = (before.jobs.row((board, id)), after.jobs.row((board, id)))
    later?.status is none | some(:offered)
      or identical(earlier, later)
      or (earlier?.status is some(:claimed) and later?.status is some(:called_off))
  }
}

spec fn only_stops_jobs(before: State, after: State, board: Str) -> Bool {
  after.uses_no_more_favors(before, board) and every id: Text {
    after.under_way(board, id) is none
      or identical(after.jobs.row((board, id)), before.jobs.row((board, id)))
  }
}

spec fn shows_arrival(target: Target, reached: Arrivals) -> Bool {
  if target.company_key() returns company {
    if target.progress is :reached(id) {
      reached.get(company) == id
    } else {
      not reached.has(company)
    }
  }
}

spec fn may_stay(state: State, board: Str, id: Str, reached: Arrivals, survey: Survey) -> Bool {
  target = state.targets.row((board, id)) else return true
  :pursued(plan) = target.progress else return true
  shows_arrival(target, reached)
    and every i in 2..plan.chain.size { survey.may_approach(plan.chain[i]) }
}

spec fn pursues_no_arrival(state: State, board: Str, reached: Arrivals) -> Bool {
  every id: Text {
    if state.targets.row((board, id)) is some(target) and target.progress is :pursued(_) {
      shows_arrival(target, reached)
    }
  }
}

spec fn row_shows_arrival(state: State, board: Str, id: Str, reached: Arrivals) -> Bool {
  if state.targets.row((board, id)) is some(target) { shows_arrival(target, reached) }
}

spec fn shows_arrivals(state: State, board: Str, reached: Arrivals) -> Bool {
  every id: Text { row_shows_arrival(state, board, id, reached) }
}

// The job is within its member's favors, and only the offer that it replaces is in its way.
pub spec fn is_fair_late_plan(state: State, board: Str, job: Job, late_plan: LatePlan) -> Bool {
  target = state.targets.row((board, late_plan.target)) else return false
  (if target.progress is :pursued(plan) {
    state.jobs.row((board, plan.job))?.status is some(:offered)
  })
    and state.favors_used(board, job.introducer, job.month())
      <= state.favors_offered(board, job.introducer)
    and every id: Text {
      if state.approaches_nobody_twice(board)
          and state.under_way(board, id)?.contact == job.contact {
        target.progress is :pursued(plan) and plan.job == id
      }
    }
}

proof fn arrivals_outlast_planning(before: State, after: State, board: Str, reached: Arrivals) {
  require is_planning(before, after, board), arrivals.are_right(reached, before, board)
  require shows_arrivals(after, board, reached)
  claim after.targets_follow_yeses(board)

  prove every id: Text {
    every search: Search {
      before.yes_counts_for(board, id, search) == after.yes_counts_for(board, id, search)
    }
  }
}

proof fn planning_goes_on(first: State, second: State, third: State, board: Str) {
  about is_planning(first, second, board), is_planning(second, third, board)

  require is_planning(first, second, board), is_planning(second, third, board)

  claim is_planning(first, third, board)
}

proof fn planning_keeps_promises(before: State, edited: State, after: State, board: Str) {
  require edited.is_edit_of(before, board), is_planning(edited, after, board)
  require after.is_settled(board)
  claim after.may_follow(before)

  if before.keeps_promises() {
    prove before.approaches_nobody_twice(board) and before.is_settled(board)
    prove edited.approaches_nobody_twice(board)
    prove every other: Text {
      if other != board {
        after.approaches_nobody_twice(other) and after.is_settled(other)
      }
    } by {
      same_board_keeps_promises(before, after, other)
    }

    prove every key: (Text, Text) { after.new_favor_fits(before, key) } by {
      new_favor_fits_after_planning(before, edited, after, board, key)
    }
  }
}

proof fn new_favor_fits_after_planning(
  before: State,
  edited: State,
  after: State,
  board: Str,
  key: (Text, Text),
) {
  require edited.is_edit_of(before, board), is_planning(edited, after, board)
  require before.is_settled(board), after.is_settled(board)
  claim after.new_favor_fits(before, key)

  prove before.offer_fits(board, key.1) and after.offer_fits(board, key.1)
}

pub proof fn same_yeses_reach_alike(before: State, after: State, key: (Text, Text)) {
  require before.keeps_promises(), after.may_follow(before)
  require same_answers(before, after), identical(after.contacts, before.contacts)
  require if before.targets.row(key) is some(had) {
    after.targets.row(key) is some(target) and target.only_progressed_from(had)
  } else {
    after.targets.row(key) is none
  }

  claim after.is_reached_alike(before, key)

  (board, target_id) = key

  prove every id: Text {
    every search: Search {
      before.yes_counts_for(board, id, search) == after.yes_counts_for(board, id, search)
    }
  }

  if before.targets.row((board, target_id)) is some(had)
      and after.targets.row((board, target_id)) is some(target) {
    prove before.target_follows_yeses(board, had) and after.target_follows_yeses(board, target)
  }
}
