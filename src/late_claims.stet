// The planner's side of claiming a job that was passed or has lapsed. `approaches.claim_late` asks
// `plan_late_claim`, which changes nothing, and gives its answer to `save_late_claim`.
part of planner

// The id of the target that a job would be the step of, and the chain that it would start.
pub data LatePlan { target: Text, chain: Chain }

// Returns none if this passed or lapsed job can't be claimed now.
pub fn plan_late_claim(state: State, board: Str, job: Job, now: Moment) -> LatePlan? {
  claim if result is some(late_plan) { is_fair_late_plan(state, board, job, late_plan) }

  (id, target) = try state.target_for(board, job.target)
  if target.progress is :reached(_) { return none }

  step = if target.progress is :pursued(plan) { some(state.job(board, plan.job)) } else { none }
  if step is some(other) and other.status is not :offered { return none }

  survey = Survey(state, board, now)
  if not (may_go_on(state, survey, board, job) and survey.may_start(job.introducer)) { return none }

  // The target's offer is about to be withdrawn, so it doesn't keep its contact busy.
  if survey.is_busy(job.contact) and step?.contact != job.contact { return none }

  // The job has had its favor all along, but its member may since have offered fewer.
  if is_over_favors(state, board, job) { return none }

  LatePlan { target: id, chain: try chain_from(state, survey, board, job, target.search()) }
}

// The cheapest chain that starts with this job. Its later hops needn't be ready.
fn chain_from(state: State, survey: Survey, board: Str, job: Job, search: Search) -> Chain? {
  if not state.contacts.has((board, job.introducer, job.contact)) { return none }
  first_hop: Chain = [job.introducer, job.contact]
  if ends_at(state, survey, board, first_hop, search) { return first_hop }

  // Only a member leads further. No last hop goes to this one, or the chain would have ended there.
  if not state.seats.has((board, job.contact)) { return none }
  last_hops = survey.hops(fitting_ties(state, board, search), :open)
  [job.introducer] + (try survey.reach_from(job.contact).cheapest_chain(last_hops))
}

// Saves a job that has been claimed late, in the place of any offer that its target has out.
pub fn save_late_claim(
  edit state: State,
  edit tx: Tx,
  board: Str,
  id: Str,
  job: Job,
  late_plan: LatePlan,
) {
  proved require state.jobs.row((board, id)) is some(had) and job.is_late_claim_of(had)
  proved require is_fair_late_plan(state, board, job, late_plan)
  claim state.may_follow(old state)

  target = state.targets.get((board, late_plan.target)) else panic("a plan names a target")

  // The offer is this very job if its deadline has passed and the timer is late.
  if target.progress is :pursued(plan) and plan.job != id { withdraw(edit state, board, plan.job) }
  state.update_job(board, id, job)
  set_progress(edit state, board, late_plan.target, target, :pursued(Plan {
    job: id,
    chain: late_plan.chain,
  }))

  proof old_jobs_use_no_more_favors(old state, state)
  prove if (old state).approaches_nobody_twice(board) { state.is_edit_of(old state, board) }
  settle(edit state, edit tx, board)
}
