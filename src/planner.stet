// Keeps a board's jobs in step with what's known. Each change that could open or close a route ends
// by calling `settle`, which offers, withdraws and calls off jobs. The only other code that does
// any of that is in late_claims.stet, where a late claim withdraws the offer that it replaces.
part late_claims, proofs/planner

import server/saved_state { Tx }
import ./arrivals { Arrivals }
import ./job { Job }
import ./people { PersonId }
import ./routing { Chain }
import ./state {
  Plan, Progress, Search, State, Target, old_jobs_use_no_more_favors, same_board_keeps_promises,
  unplanned,
}
import ./survey { Survey, fitting_ties }

// Planning reads all of a board's jobs, so this keeps one board from holding up the others.
const max_jobs = 20_000

pub fn settle(edit state: State, edit tx: Tx, board: Str) {
  claim same_answers(old state, state), same_used_favors(old state, state)
  claim same_targets(old state, state), claims_no_job(old state, state)
  claim state.is_settled(board)
  claim every before: State {
    if (old state).is_edit_of(before, board) { state.may_follow(before) }
  } by {
    planning_keeps_promises(before, old state, state, board)
  }

  reached = arrivals.of(state, board)
  withdraw_excess_offers(edit state, board)
  survey = Survey(state, board, tx.now)
  planned = drop_broken_plans(edit state, board, reached, survey)
  stop_unwanted_jobs(edit state, board, planned, survey, tx.now)
  plan_targets(edit state, edit tx, board, reached)
  proof arrivals_outlast_planning(old state, state, board, reached)
}

// ## Stopping jobs

// If a member has lowered their favors, their earliest offers of the month are the ones that stay.
fn withdraw_excess_offers(edit state: State, board: Str) {
  claim is_planning(old state, state, board), state.offers_fit(board)

  keys = state.keys_under_way(board)
  for left, key in reverse keys {
    invariant is_planning(old state, state, board), only_stops_jobs(old state, state, board)
    invariant every i in left..keys.size { state.offer_fits(board, keys[i].1) }

    job = state.job(board, key.1)
    if job.status is :offered and is_over_favors(state, board, job) {
      withdraw(edit state, board, key.1)
    }
  }
}

// Whether the job's member was asked for more favors in its month than they offer now.
fn is_over_favors(state: State, board: Str, job: Job) -> Bool {
  favors = state.seats.get((board, job.introducer))?.favors_per_month else 0
  state.favors_asked(board, job.introducer, job.month()) > favors
}

// Nobody has been approached yet, so the offer leaves no trace, and its favor is free again.
fn withdraw(edit state: State, board: Str, id: Str) {
  proved require state.jobs.row((board, id))?.status is some(:offered)
  claim is_planning(old state, state, board), only_stops_jobs(old state, state, board)

  state.jobs.remove((board, id))
  proof old_jobs_use_no_more_favors(old state, state)
}

fn call_off(edit state: State, board: Str, id: Str, now: Moment) {
  proved require state.jobs.row((board, id))?.status is some(:claimed)
  claim is_planning(old state, state, board), only_stops_jobs(old state, state, board)

  state.update_job(board, id, Job { ..state.job(board, id), status: :called_off, since: now })
}

fn set_progress(edit state: State, board: Str, id: Str, target: Target, progress: Progress) {
  proved require state.targets.row((board, id)) is some(row) and target.only_progressed_from(row)
  claim is_planning(old state, state, board)
  claim if (old state).has_only_fair_plans(board)
      and (old state).chain_spares_refusers_and_advisers(board, progress) {
    state.has_only_fair_plans(board)
  }

  state.targets.put((board, id), Target { ..target, progress })
}

// Returns the ids of the jobs whose plans go on. `plan_targets` plans the other targets afresh.
fn drop_broken_plans(
  edit state: State,
  board: Str,
  reached: Arrivals,
  survey: Survey,
) -> Set<Text> {
  proved require survey.has_seen_jobs(state, board), survey.has_seen_advisers(state, board)
  claim is_planning(old state, state, board), state.chains_spare_refusers_and_advisers(board)
  claim pursues_no_arrival(state, board, reached)
  claim every id in result { state.job_spares_refusers_and_advisers(board, id) }

  var planned = Set<Text>()
  targets = state.targets.all().under(board).to_list()
  prove every (key, _) in targets { key == (board, key.1) }
  for done, (key, target) in targets {
    invariant is_planning(old state, state, board)
    invariant every id in planned { (old state).job_spares_refusers_and_advisers(board, id) }
    invariant every id: Text {
      may_stay(state, board, id, reached, survey)
        or identical(state.targets.row((board, id)), (old state).targets.row((board, id)))
    }

    invariant every i in 0..done { may_stay(state, board, targets[i].0.1, reached, survey) }

    :pursued(plan) = target.progress else continue
    search = target.search()
    if not reached.has(search.company) and is_worth_pursuing(state, survey, board, search, plan) {
      planned.add(plan.job)
    } else {
      set_progress(edit state, board, key.1, target, unplanned)
    }
  }

  planned
}

fn stop_unwanted_jobs(
  edit state: State,
  board: Str,
  planned: Set<Text>,
  survey: Survey,
  now: Moment,
) {
  proved require survey.has_seen_jobs(state, board), survey.has_seen_advisers(state, board)
  proved require every id in planned { state.job_spares_refusers_and_advisers(board, id) }
  claim is_planning(old state, state, board), only_stops_jobs(old state, state, board)
  claim state.jobs_spare_refusers_and_advisers(board)

  keys = state.keys_under_way(board)
  for done, key in keys {
    invariant is_planning(old state, state, board), only_stops_jobs(old state, state, board)
    invariant every i in 0..done {
      state.under_way(board, keys[i].1) is none
        or (old state).job_spares_refusers_and_advisers(board, keys[i].1)
    }

    job = state.job(board, key.1)
    prove if (old state).said_no(board, job.introducer) { state.said_no(board, job.introducer) }
    prove if (old state).is_off_limits(board, job.contact) { not survey.may_approach(job.contact) }
    prove key == (board, key.1)
    match job.status {
      :offered => if not planned.has(key.1) { withdraw(edit state, board, key.1) }

      // This one goes on even if its chain is broken further along, since an answer is coming.
      :claimed => if not may_go_on(state, survey, board, job) {
        call_off(edit state, board, key.1, now)
      }
      else => panic("the index has only jobs that are under way")
    }
  }
}

fn may_go_on(state: State, survey: Survey, board: Str, job: Job) -> Bool {
  state.seats.has((board, job.introducer))
    and not state.has_refused(board, job.introducer)
    and survey.may_approach(job.contact)
}

fn is_worth_pursuing(state: State, survey: Survey, board: Str, search: Search, plan: Plan) -> Bool {
  proved require survey.has_seen_jobs(state, board), survey.has_seen_advisers(state, board)
  claim if result { state.job_spares_refusers_and_advisers(board, plan.job) }
  claim if result {
    every i in 2..plan.chain.size { survey.may_approach(plan.chain[i]) }
  }

  job = state.jobs.get((board, plan.job)) else return false
  chain = plan.chain
  if not (job.status.is_under_way() and may_go_on(state, survey, board, job)) { return false }

  is_offer = job.status is :offered
  if is_offer and not survey.may_start(job.introducer) { return false }

  // A hop that has been claimed no longer has to be open.
  for i in (if is_offer { 1 } else { 2 })..chain.size {
    (from, to) = (chain[i - 1], chain[i])
    if not (state.contacts.has((board, from, to)) and survey.allows(from, to, :open)) {
      return false
    }
  }

  ends_at(state, survey, board, chain, search)
}

// This goes by the entries that could give a new chain the same end. Any other would show that it's
// there by keeping the chain alive.
fn ends_at(state: State, survey: Survey, board: Str, chain: Chain, search: Search) -> Bool {
  (from, last) = (chain[chain.size - 2], chain[chain.size - 1])
  if state.contacts.get((board, from, last)) is some(entry) and entry.fits(search) { return true }

  // A member is reached in the cheapest way, which may not be through whoever lists them there.
  if not state.seats.has((board, last)) { return false }
  entries = state.contacts.all_with_key(it => it.person, (board, last)).to_list()
  entries.any((((_, lister, _), entry)) => {
    entry.fits(search) and survey.allows(lister, last, :open)
  })
}

// ## Offering jobs

// Targets are planned oldest first, so those get the favors if there are too few.
fn plan_targets(edit state: State, edit tx: Tx, board: Str, reached: Arrivals) {
  proved require state.has_only_fair_plans(board), pursues_no_arrival(state, board, reached)
  claim is_planning(old state, state, board), state.has_only_fair_plans(board)
  claim shows_arrivals(state, board, reached)

  var survey = Survey(state, board, tx.now), ready = survey.reach(:ready)
  open = survey.reach(:open)
  targets = state.targets.all().under(board).to_list()
  prove every (key, _) in targets { key == (board, key.1) }
  for done, (key, target) in targets {
    invariant every id: Text {
      row_shows_arrival(state, board, id, reached)
        or identical(state.targets.row((board, id)), (old state).targets.row((board, id)))
    }

    invariant every i in 0..done { row_shows_arrival(state, board, targets[i].0.1, reached) }
    invariant is_planning(old state, state, board), state.has_only_fair_plans(board)
    invariant survey.is_up_to_date(state, board)
    invariant every hop in ready.links { survey.allows(hop.from, hop.to, :ready) }

    if target.progress is :pursued(_) { continue }

    search = target.search()
    ties = if reached.has(search.company) { [] } else { fitting_ties(state, board, search) }
    progress: Progress = if reached.get(search.company) is some(id) {
      :reached(id)
    } else if state.jobs.count_under(board) >= max_jobs {
      :board_full
    } else if ready.cheapest_chain(survey.hops(ties, :ready)) is some(chain) {
      prove every i in 2..chain.size { survey.may_approach(chain[i]) }
      prove every i in 2..chain.size { not state.is_off_limits(board, chain[i]) }
      id = tx.new_id()
      offer(edit state, edit survey, board, id, first_job(state, board, target, chain, tx.now))
      ready = survey.reach(:ready)
      :pursued(Plan { job: id, chain })
    } else if open.cheapest_chain(survey.hops(ties, :open)) is not none {
      :waiting
    } else {
      :no_route
    }

    prove state.has_only_fair_plans(board)
      and state.chain_spares_refusers_and_advisers(board, progress)
    prove shows_arrival(Target { ..target, progress }, reached)
    if progress != target.progress { set_progress(edit state, board, key.1, target, progress) }
  }
}

fn offer(edit state: State, edit survey: Survey, board: Str, id: Str, job: Job) {
  proved require job.status is :offered, job.offered_at == survey.now
  proved require survey.allows(job.introducer, job.contact, :ready)
  proved require survey.is_up_to_date(state, board), state.has_only_fair_plans(board)
  claim survey.is_up_to_date(state, board), state.has_only_fair_plans(board)
  claim is_planning(old state, state, board)
  claim every person: PersonId {
    state.said_no(board, person) == (old state).said_no(board, person)
  }

  state.add_job(board, id, job)
  survey.add_offer(job)
}

fn first_job(state: State, board: Str, target: Target, chain: Chain, now: Moment) -> Job {
  (introducer, contact) = (chain[0], chain[1])
  entry = state.contacts.get((board, introducer, contact)) else panic("a hop is a listed contact")
  Job {
    introducer,
    account: entry.card.owner,
    contact,
    target: target.company,
    offered_at: now,
    status: :offered,
    since: now,
  }
}
