// Keeps a board's jobs in step with what's known. Each change that could open or close a route ends
// by calling `settle`, so nothing else offers or withdraws a job.
import server/saved_state { Tx }
import ./arrivals { Arrivals }
import ./job { Job }
import ./people { CompanyKey, PersonId }
import ./routing { Chain }
import ./state { Plan, Progress, State, Target }
import ./survey { Survey, ties_at }

// Planning reads all of a board's jobs, so this keeps one board from holding up the others.
const max_jobs = 20_000

pub fn settle(edit state: State, edit tx: Tx, board: Str) {
  claim same_answers(old state, state)
  claim same_elsewhere(old state, state, board)
  claim if (old state).approaches_nobody_twice(board) { state.approaches_nobody_twice(board) }
  claim state.jobs_avoid_refusals(board), state.chains_avoid_refusals(board)
  claim every other: Text {
    if other != board and (old state).keeps_promises_on(other) { state.keeps_promises_on(other) }
  } by {
    other_boards_keep_promises(old state, state, board, other)
  }

  reached = arrivals.of(state, board)
  survey = Survey(state, board, tx.now)
  planned = drop_broken_plans(edit state, board, reached, survey)
  stop_unwanted_jobs(edit state, board, planned, survey, tx.now)
  plan_targets(edit state, edit tx, board, reached)
}

// Planning never invents, changes or loses a contact's answer.
spec fn same_answers(before: State, after: State) -> Bool {
  every key: (Text, Text) {
    (earlier, later) = (before.jobs.row(key), after.jobs.row(key))
    identical(earlier, later) or not (is_answered(earlier) or is_answered(later))
  }
}

spec fn is_answered(job: Job?) -> Bool { job?.status is some(:agreed(_) | :refused) }

spec fn same_elsewhere(before: State, after: State, board: Str) -> Bool {
  every key: (Text, Text) {
    key.0 == board
      or (identical(before.jobs.row(key), after.jobs.row(key))
        and identical(before.targets.row(key), after.targets.row(key)))
  }
}

proof fn other_boards_keep_promises(before: State, after: State, board: Str, other: Str) {
  require same_elsewhere(before, after, board), other != board, before.keeps_promises_on(other)
  claim after.keeps_promises_on(other)

  prove every person: PersonId {
    before.said_no(other, person) == after.said_no(other, person)
  }
}

// ## Stopping jobs

// Returns the ids of the jobs whose plans go on.
fn drop_broken_plans(
  edit state: State,
  board: Str,
  reached: Arrivals,
  survey: Survey,
) -> Set<Text> {
  proved require survey.has_seen_jobs(state, board)
  claim same_elsewhere(old state, state, board)
  claim state.chains_avoid_refusals(board)
  claim every id in result { state.job_avoids_refusals(board, id) }

  var planned = Set<Text>()
  targets = state.targets.all().under(board).to_list()
  for done, (key, target) in targets {
    invariant every id in planned { (old state).job_avoids_refusals(board, id) }
    invariant every id: Text {
      if state.targets.row((board, id))?.progress is some(:pursued(plan)) {
        (any i in done..targets.size {
          targets[i].0 == (board, id) and targets[i].1.progress == :pursued(plan)
        }) or every i in 2..plan.chain.size { survey.may_approach(plan.chain[i]) }
      }
    }

    :pursued(plan) = target.progress else continue
    company = target.company_key()
    if not reached.has(company) and is_worth_pursuing(state, survey, board, company, plan) {
      planned.add(plan.job)
    } else {
      state.targets.put(key, Target { ..target, progress: :no_route })
    }
  }

  planned
}

fn stop_unwanted_jobs(
  edit state: State,
  board: Str,
  planned: Set<Text>,
  survey: Survey,
  now: Moment,
) {
  proved require survey.has_seen_jobs(state, board)
  proved require every id in planned { state.job_avoids_refusals(board, id) }
  claim same_answers(old state, state)
  claim same_elsewhere(old state, state, board)
  claim if (old state).approaches_nobody_twice(board) { state.approaches_nobody_twice(board) }
  claim state.jobs_avoid_refusals(board)

  keys = state.keys_under_way(board)
  for done, key in keys {
    invariant same_answers(old state, state)
    invariant every id: Text {
      state.under_way(board, id) is none
        or identical(state.jobs.row((board, id)), (old state).jobs.row((board, id)))
    }

    invariant every i in 0..done {
      state.under_way(board, keys[i].1) is none or (old state).job_avoids_refusals(board, keys[i].1)
    }

    job = state.job(board, key.1)
    prove if (old state).said_no(board, job.introducer) { state.said_no(board, job.introducer) }
    prove if (old state).said_no(board, job.contact) { not survey.may_approach(job.contact) }
    prove key == (board, key.1)
    match job.status {
      // Nobody has been approached yet, so the offer leaves no trace, and its favor is free again.
      :offered => if not planned.has(key.1) { state.jobs.remove(key) }

      // This one goes on even if its chain is broken further along, since an answer is coming.
      :claimed => if not may_go_on(state, survey, board, job) {
        state.jobs.put(key, Job { ..job, status: :called_off, since: now })
      }
      else => panic("the index has only jobs that are under way")
    }
  }
}

fn may_go_on(state: State, survey: Survey, board: Str, job: Job) -> Bool {
  state.seats.has((board, job.introducer))
    and not state.has_refused(board, job.introducer)
    and survey.may_approach(job.contact)
}

fn is_worth_pursuing(
  state: State,
  survey: Survey,
  board: Str,
  company: CompanyKey,
  plan: Plan,
) -> Bool {
  proved require survey.has_seen_jobs(state, board)
  claim if result { state.job_avoids_refusals(board, plan.job) }
  claim if result {
    every i in 2..plan.chain.size { survey.may_approach(plan.chain[i]) }
  }

  (job, chain) = (state.job(board, plan.job), plan.chain)
  if not (job.status.is_under_way() and may_go_on(state, survey, board, job)) { return false }

  is_offer = job.status is :offered
  if is_offer and not (survey.is_known(job.introducer) and fits_favors(state, board, plan.job)) {
    return false
  }

  // A hop that has been claimed no longer has to be open.
  for i in (if is_offer { 1 } else { 2 })..chain.size {
    (from, to) = (chain[i - 1], chain[i])
    if not (state.contacts.has((board, from, to)) and survey.allows(from, to, :open)) {
      return false
    }
  }

  entries = state.contacts.all_with_key(it => it.person, (board, chain[chain.size - 1])).values()
  entries.any(contact => contact.company == company)
}

// If a member has lowered their favors, their earliest offers of the month are the ones that stay.
fn fits_favors(state: State, board: Str, id: Str) -> Bool {
  job = state.job(board, id)
  seat = state.seats.get((board, job.introducer)) else return false
  that_month = state.jobs.all_with_key(it => it.favors, (board, job.introducer, job.month()))
  ahead = that_month.to_list()
    .count((((_, other_id), other)) => other.status is not :offered or other_id < id)
  ahead < seat.favors_per_month
}

// ## Offering jobs

// Targets are planned oldest first, so those get the favors if there are too few.
fn plan_targets(edit state: State, edit tx: Tx, board: Str, reached: Arrivals) {
  proved require state.jobs_avoid_refusals(board), state.chains_avoid_refusals(board)
  claim same_answers(old state, state)
  claim same_elsewhere(old state, state, board)
  claim if (old state).approaches_nobody_twice(board) { state.approaches_nobody_twice(board) }
  claim state.jobs_avoid_refusals(board), state.chains_avoid_refusals(board)

  var survey = Survey(state, board, tx.now), ready = survey.reach(:ready)
  open = survey.reach(:open)
  for (key, target) in state.targets.all().under(board).to_list() {
    invariant same_answers(old state, state)
    invariant state.jobs_avoid_refusals(board), state.chains_avoid_refusals(board)
    invariant survey.has_seen_jobs(state, board)
    invariant every hop in ready.links { survey.allows(hop.from, hop.to, :ready) }
    invariant if (old state).approaches_nobody_twice(board) { state.approaches_nobody_twice(board) }

    if target.progress is :pursued(_) { continue }

    company = target.company_key()
    ties = if reached.has(company) { [] } else { ties_at(state, board, company) }
    progress: Progress = if reached.get(company) is some(id) {
      :reached(id)
    } else if state.jobs.count_under(board) >= max_jobs {
      :board_full
    } else if ready.cheapest_chain(survey.hops(ties, :ready)) is some(chain) {
      (id, job) = (tx.new_id(), first_job(state, board, target, chain, tx.now))
      state.jobs.insert((board, id), job)
      survey.add_job(job)
      ready = survey.reach(:ready)
      :pursued(Plan { job: id, chain })
    } else if open.cheapest_chain(survey.hops(ties, :open)) is not none {
      :waiting
    } else {
      :no_route
    }

    if progress != target.progress { state.targets.put(key, Target { ..target, progress }) }
  }
}

fn first_job(state: State, board: Str, target: Target, chain: Chain, now: Moment) -> Job {
  (introducer, contact) = (chain[0], chain[1])
  entry = state.contacts.get((board, introducer, contact)) else panic("a hop is a listed contact")
  Job {
    introducer,
    account: entry.card.owner,
    contact,
    target: target.company,
    offered_at: now,
    status: :offered,
    since: now,
  }
}
