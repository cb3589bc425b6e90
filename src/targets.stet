// The founder's routes: the companies that she wants to reach, and how each is going.
import error
import json { Json }
import server/http { Created, Reply, Request, Response, SignedIn }
import server/saved_state { Tx }
import server/verbs { Verbs }
import ./access
import ./job { Job }
import ./pages { Page, Wanted }
import ./people { Department, Name, PersonId }
import ./planner
import ./state { Ask, State, Target, database, new_ask_keeps_promises, unplanned }

pub fn add_routes(edit router: http.Router<Text>) {
  router.read("GET /boards/:board/targets", list)
  router.write("POST /boards/:board/targets", add)
  router.write("PUT /boards/:board/targets/:id", change)
  router.write("DELETE /boards/:board/targets/:id", delete)
  router.write("PUT /boards/:board/targets/:id/aside/:step", set_aside)
  router.write("DELETE /boards/:board/targets/:id/aside/:step", bring_back)
  router.read("GET /boards/:board/targets/:id/steps", list_steps)
  router.write("POST /boards/:board/steps/:id/refuse", refuse)
}

// A job, as the founder sees it. The introducer is hidden along with the contact, or enough targets
// would show her where each member has contacts.
pub data Step is Json {
  id: Text? = none,  // the job's, while it shows a yes
  status: Text,
  since: Moment,
  contact: Text? = none,
  introducer: Text? = none,
}

fn step_of(state: State, board: Str, id: Str, job: Job) -> Step {
  claim shows(state, board, id, job, result)
  claim if state.shown_status(board, job) == job.status { result.since == job.since }
  claim if state.said_no(board, job.contact) {
    result.status != "agreed" and result.contact is none
  }

  shown = state.as_it_stands(board, job)
  step = Step { status: shown.status.title(), since: shown.since }
  :agreed(name) = shown.status else return step
  Step { ..step, id, contact: name, introducer: state.name_for_founder(board, job.introducer) }
}

spec fn shows(state: State, board: Str, id: Str, job: Job, step: Step) -> Bool {
  status = state.shown_status(board, job)
  :agreed(name) = status else return step == Step { status: status.title(), since: step.since }
  step.status == "agreed"
    and step.id == id
    and step.contact == name
    and if step.introducer is some(introducer) {
      state.founder_may_see(board, job.introducer, introducer)
    }
}

spec fn is_a_step(state: State, board: Str, step: Step) -> Bool {
  any id: Text {
    state.jobs.row((board, id)) is some(job) and shows(state, board, id, job, step)
  }
}

// `step` is the job that's under way, or the one that reached the company.
pub data TargetView is Json {
  id: Text,
  company: Text,
  departments: List<Department>,
  ask: Text?,
  status: Text,
  hops_left: Int?,
  step: Step?,
  set_aside: List<Step>,
}

fn view(state: State, board: Str, id: Str) -> TargetView {
  claim if result.step is some(step) { is_a_step(state, board, step) }
  claim every step in result.set_aside { is_a_step(state, board, step) }
  claim (result.status == "reached")
    == (state.targets.row((board, id))?.progress is some(:reached(_)))

  target = state.targets.get((board, id)) else panic("the id came from the table")
  (status, hops_left, job_id) = match target.progress {
    :pursued(plan) => ("under_way", some(plan.chain.size - 1), some(plan.job))
    :reached(job_id) => ("reached", some(0), some(job_id))
    :waiting => ("waiting", none, none)
    :no_route => ("no_route", none, none)
    :board_full => ("board_full", none, none)
  }

  step = job_id.map(it => step_of(state, board, it, state.job(board, it)))
  TargetView {
    id,
    company: target.company,
    departments: target.departments,
    ask: target.ask,
    status,
    hops_left,
    step,
    set_aside: steps_set_aside(state, board, target),
  }
}

fn steps_set_aside(state: State, board: Str, target: Target) -> List<Step> {
  claim every step in result { is_a_step(state, board, step) }

  yeses = still_set_aside(state, board, target)
    .flat_map(person => state.jobs.all_with_key(it => it.agreed, (board, person)).keys())
  yeses.sorted().map(((_, id)) => step_of(state, board, id, state.job(board, id)))
}

fn still_set_aside(state: State, board: Str, target: Target) -> List<PersonId> {
  target.set_aside.filter(person => not state.has_refused(board, person))
}

pub data Targets is Json { targets: List<TargetView> }

fn list(caller: SignedIn<Text>, request: Request, board: Str) -> Targets {
  database.read(request, state => {
    access.viewer(state, caller, board).must_be_founder()
    targets_of(state, board)
  })
}

pub fn targets_of(state: State, board: Str) -> Targets {
  Targets {
    targets: state.targets.all().under(board).keys().map(((_, id)) => view(state, board, id)),
  }
}

fn in_order(departments: [Department]) -> List<Department> {
  Department.all.filter(department => departments.has(department))
}

data NewTarget is Json { company: Name, departments: List<Department> = [], ask: Ask? }

fn add(caller: SignedIn<Text>, request: Request, board: Str, new: NewTarget) -> Response {
  database.write(request, caller, (state, tx) => {
    access.writer(state, tx, board).must_be_founder()
    id = tx.new_id()
    target = Target {
      company: new.company,
      departments: in_order(new.departments),
      ask: new.ask,
      progress: unplanned,
    }

    if state.target_for(board, target.company) is not none {
      fail error.conflict("That company is a target already.", code: "already_target")
    }

    state.targets.insert((board, id), target)
    planner.settle(edit state, edit tx, board)
    Created(view(state, board, id)).respond()
  })
}

data Wish is Json { departments: List<Department> = [], ask: Ask? }

fn change(caller: SignedIn<Text>, request: Request, board: Str, id: Str, wish: Wish) -> Response {
  database.write(request, caller, (state, tx) => {
    access.writer(state, tx, board).must_be_founder()
    apply_wish(edit state, edit tx, board, id, wish)
    http.json_of(200, view(state, board, id))
  })
}

// Planning may make an offer just because time has passed, so a new ask alone doesn't set it off.
fn apply_wish(edit state: State, edit tx: Tx, board: Str, id: Str, wish: Wish) {
  target = error.found(state.targets.get((board, id)))
  departments = in_order(wish.departments)
  state.targets.put((board, id), Target { ..target, departments, ask: wish.ask })
  if departments != target.departments {
    planner.settle(edit state, edit tx, board)
  } else {
    proof new_ask_keeps_promises(old state, state, board, id)
  }
}

fn set_aside(caller: SignedIn<Text>, request: Request, board: Str, id: Str, step: Str) -> Response {
  database.write(request, caller, (state, tx) => {
    access.writer(state, tx, board).must_be_founder()
    mark_yes(edit state, edit tx, board, id, step, is_aside: true)
    http.json_of(200, view(state, board, id))
  })
}

fn bring_back(
  caller: SignedIn<Text>,
  request: Request,
  board: Str,
  id: Str,
  step: Str,
) -> Response {
  database.write(request, caller, (state, tx) => {
    access.writer(state, tx, board).must_be_founder()
    mark_yes(edit state, edit tx, board, id, step, is_aside: false)
    http.json_of(200, view(state, board, id))
  })
}

// Says whether the person whose yes `step` shows is set aside for the target `id`.
fn mark_yes(edit state: State, edit tx: Tx, board: Str, id: Str, step: Str, is_aside: Bool) {
  claim planner.same_answers(old state, state)
  claim every key: (Text, Text) {
    if (old state).keeps_promises() and key != (board, id) {
      state.is_reached_alike(old state, key)
    }
  } by {
    planner.same_yeses_reach_alike(old state, state, key)
  }

  claim if succeeds {
    state.jobs.row((board, step)) is some(job)
      and state.targets.row((board, id)) is some(marked)
      and marked.set_aside.has(job.contact) == is_aside
  }

  target = error.found(state.targets.get((board, id)))
  person = standing_yes(state, board, step).contact
  if target.set_aside.has(person) == is_aside { return }

  var aside = still_set_aside(state, board, target).filter(other => other != person)
  if is_aside { aside.push(person) }
  state.targets.put((board, id), Target { ..target, set_aside: aside })
  planner.settle(edit state, edit tx, board)
}

fn delete(caller: SignedIn<Text>, request: Request, board: Str, id: Str) -> Response {
  database.write(request, caller, (state, tx) => {
    access.writer(state, tx, board).must_be_founder()
    if not state.targets.has((board, id)) { fail error.not_found() }
    state.targets.remove((board, id))
    planner.settle(edit state, edit tx, board)
    http.empty(204)
  })
}

fn list_steps(
  caller: SignedIn<Text>,
  request: Request,
  board: Str,
  id: Str,
  wanted: Wanted,
) -> Page<Step> {
  database.read(request, state => {
    access.viewer(state, caller, board).must_be_founder()
    steps_of(state, board, id, wanted)
  })
}

pub fn steps_of(state: State, board: Str, id: Str, wanted: Wanted) -> Page<Step> {
  target = error.found(state.targets.get((board, id)))
  jobs = state.jobs.all_with_key(it => it.target, (board, target.company_key())).reversed()
  pages.of(jobs.page(wanted.from, wanted.limit, (key, job) => step_of(state, board, key.1, job)))
}

// After a yes the founder does the talking, so she may be the one who hears a change of mind.
fn refuse(caller: SignedIn<Text>, request: Request, board: Str, id: Str) -> Response {
  database.write(request, caller, (state, tx) => {
    access.writer(state, tx, board).must_be_founder()
    job = standing_yes(state, board, id).after(:refuse, tx.now) else panic("a no can follow a yes")
    state.update_job(board, id, job)
    planner.settle(edit state, edit tx, board)
    http.json_of(200, step_of(state, board, id, job))
  })
}

// Any other job gets the same 404 as an id that's made up.
fn standing_yes(state: State, board: Str, id: Str) -> Job {
  claim succeeds == (state.jobs.row((board, id)) is some(job) and state.is_standing_yes(board, job))
  claim if succeeds { identical(state.jobs.row((board, id)), some(result)) }

  job = state.jobs.get((board, id)) else fail error.not_found()
  if state.as_it_stands(board, job).status is not :agreed(_) { fail error.not_found() }
  job
}
