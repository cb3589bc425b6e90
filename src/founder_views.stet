// What the founder is shown of her steps, targets and members. It keeps a contact's name from her
// until they agree, and again once they refuse.
//
// A person's name gets into these replies in just two places: `step_of` takes the one in a yes, and
// `name_for_founder` finds a member's. Their claims say when they may, in the terms of
// promises.stet, and privacy.stet proves that nothing here comes from a contact list.
import error
import json { Json }
import ./job { Job }
import ./pages { Page, Wanted }
import ./people { Department, Name, PersonId }
import ./state { Seat, State, Target }

// The founder has a name for those whom she invited herself, and those whose yes stands.
fn name_for_founder(state: State, board: Str, person: PersonId) -> Name? {
  claim if result is some(name) { state.founder_may_see(board, person, name) }

  if state.seats.get((board, person))?.role is some(:founder(name) | :adviser(name)) { return name }
  (key, job) =
    try state.jobs.all_with_key(it => it.agreed, (board, person)).limit(1).to_list().first()
  prove key == (board, key.1)
  :agreed(name) = state.as_it_stands(board, job).status else return none
  name
}

// ## Steps

// A job, as the founder sees it. The introducer is hidden along with the contact, or enough targets
// would show her where each member has contacts.
pub data Step is Json {
  id: Text? = none,  // the job's, while it shows a yes
  status: Text,
  since: Moment,
  contact: Text? = none,
  introducer: Text? = none,
}

pub fn step_of(state: State, board: Str, id: Str, job: Job) -> Step {
  claim shows(state, board, id, job, result)
  claim if state.shown_status(board, job) == job.status { result.since == job.since }
  claim if state.said_no(board, job.contact) {
    result.status != "agreed" and result.contact is none
  }

  shown = state.as_it_stands(board, job)
  step = Step { status: shown.status.title(), since: shown.since }
  :agreed(name) = shown.status else return step
  Step { ..step, id, contact: name, introducer: name_for_founder(state, board, job.introducer) }
}

spec fn shows(state: State, board: Str, id: Str, job: Job, step: Step) -> Bool {
  status = state.shown_status(board, job)
  :agreed(name) = status else return step == Step { status: status.title(), since: step.since }
  step.status == "agreed"
    and step.id == id
    and step.contact == name
    and if step.introducer is some(introducer) {
      state.founder_may_see(board, job.introducer, introducer)
    }
}

spec fn is_a_step(state: State, board: Str, step: Step) -> Bool {
  any id: Text {
    state.jobs.row((board, id)) is some(job) and shows(state, board, id, job, step)
  }
}

pub fn steps_of(state: State, board: Str, id: Str, wanted: Wanted) -> Page<Step> {
  target = error.found(state.targets.get((board, id)))
  jobs = state.jobs.all_with_key(it => it.target, (board, target.company_key())).reversed()
  pages.of(jobs.page(wanted.from, wanted.limit, (key, job) => step_of(state, board, key.1, job)))
}

// ## Targets

// `step` is the job that's under way, or the one that reached the company.
pub data TargetView is Json {
  id: Text,
  company: Text,
  departments: List<Department>,
  ask: Text?,
  status: Text,
  hops_left: Int?,
  step: Step?,
  set_aside: List<Step>,
}

pub fn target_view(state: State, board: Str, id: Str) -> TargetView {
  claim if result.step is some(step) { is_a_step(state, board, step) }
  claim every step in result.set_aside { is_a_step(state, board, step) }
  claim (result.status == "reached")
    == (state.targets.row((board, id))?.progress is some(:reached(_)))

  target = state.targets.get((board, id)) else panic("the id came from the table")
  (status, hops_left, job_id) = match target.progress {
    :pursued(plan) => ("under_way", some(plan.chain.size - 1), some(plan.job))
    :reached(job_id) => ("reached", some(0), some(job_id))
    :waiting => ("waiting", none, none)
    :no_route => ("no_route", none, none)
    :board_full => ("board_full", none, none)
  }

  step = job_id.map(it => step_of(state, board, it, state.job(board, it)))
  TargetView {
    id,
    company: target.company,
    departments: target.departments,
    ask: target.ask,
    status,
    hops_left,
    step,
    set_aside: steps_set_aside(state, board, target),
  }
}

fn steps_set_aside(state: State, board: Str, target: Target) -> List<Step> {
  claim every step in result { is_a_step(state, board, step) }

  yeses = state.still_set_aside(board, target)
    .flat_map(person => state.jobs.all_with_key(it => it.agreed, (board, person)).keys())
  yeses.sorted().map(((_, id)) => step_of(state, board, id, state.job(board, id)))
}

pub data Targets is Json { targets: List<TargetView> }

pub fn targets_of(state: State, board: Str) -> Targets {
  Targets {
    targets: state.targets.all()
      .under(board)
      .keys()
      .map(((_, id)) => target_view(state, board, id)),
  }
}

// ## Members

// It leaves out the favors that a member has used, which would show who has each job.
pub data MemberView is Json { id: Text, role: Text, name: Text?, favors_per_month: Int }
pub data Members is Json { members: List<MemberView> }

pub fn members_of(state: State, board: Str) -> Members {
  // The table's own order comes from their addresses, so it would help to guess those.
  seats = state.seats.all().under(board).to_list().sorted_by(((_, seat)) => seat.id[..])
  Members { members: seats.map((((_, person), seat)) => member_view(state, board, person, seat)) }
}

fn member_view(state: State, board: Str, person: PersonId, seat: Seat) -> MemberView {
  claim result.id == seat.id and result.role == seat.role.title()
  claim if result.name is some(name) { state.founder_may_see(board, person, name) }

  MemberView {
    id: seat.id,
    role: seat.role.title(),
    name: name_for_founder(state, board, person),
    favors_per_month: seat.favors_per_month,
  }
}
