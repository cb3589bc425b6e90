// The routes by which a member sees their jobs, claims one, and reports the contact's answer.
import error
import json { Json }
import server/http { Request, Response, SignedIn }
import server/saved_state { Tx }
import server/verbs { Verbs }
import ./access { Member }
import ./contacts { ContactView }
import ./job { Event, Job }
import ./pages { Page, Wanted }
import ./people { Position }
import ./planner
import ./state { Ask, State, database }

pub fn add_routes(edit router: http.Router<Text>) {
  router.read("GET /boards/:board/jobs", list)
  router.write("POST /boards/:board/jobs/:id/claim", claim_job)
  router.write("POST /boards/:board/jobs/:id/pass", pass)
  router.write("POST /boards/:board/jobs/:id/answer", report)
}

// `contact` is left out if the member has since deleted them.
data JobView is Json {
  id: Text,
  status: Text,
  target: Text,
  ask: Text?,
  contact: ContactView?,
  deadline: Moment?,
}

fn view(state: State, member: Member, id: Str, job: Job) -> JobView {
  claim result.status == state.shown_status(member.board, job).title()
  claim if state.said_no(member.board, job.contact) { result.status != "agreed" }

  entry = state.contacts.get(member.key(job.contact))
  JobView {
    id,
    status: state.as_it_stands(member.board, job).status.title(),
    target: job.target,
    ask: ask_for(state, member.board, job),
    contact: entry.map(contact => contacts.view(member, job.contact, contact)),
    deadline: job.deadline(),
  }
}

fn ask_for(state: State, board: Str, job: Job) -> Ask? {
  if not job.status.is_under_way() { return none }
  (_, target) = try state.target_for(board, job.target)
  target.ask
}

fn list(caller: SignedIn<Text>, request: Request, board: Str, wanted: Wanted) -> Page<JobView> {
  database.read(request, state => {
    member = access.viewer(state, caller, board)
    rows = state.jobs.all_with_key(it => it.account, (board, member.seat.account)).reversed()
    pages.of(rows.page(wanted.from, wanted.limit, ((_, id), job) => view(state, member, id, job)))
  })
}

fn claim_job(caller: SignedIn<Text>, request: Request, board: Str, id: Str) -> Response {
  database.write(request, caller, (state, tx) => {
    member = access.writer(state, tx, board)
    if member.own_job(state, id).after(:claim_in_time, tx.now) is none {
      claim_late(edit state, edit tx, member, id)
    } else {
      advance(edit state, edit tx, member, id, :claim_in_time)
    }
  })
}

// Every rejection is the same, since its reason may be another member's business.
fn claim_late(edit state: State, edit tx: Tx, member: Member, id: Str) -> Response {
  claim if fails { identical(state, old state) and identical(tx, old tx) }

  job = member.own_job(state, id).after(:claim_late, tx.now) else fail wrong_status()
  if not member.has_seat_of(job) { fail wrong_status() }

  late_plan = planner.plan_late_claim(state, member.board, job, tx.now) else fail wrong_status()
  planner.save_late_claim(edit state, edit tx, member.board, id, job, late_plan)
  http.json_of(200, view(state, member, id, job))
}

fn wrong_status() -> error.Error {
  error.conflict("The job's status doesn't allow that.", code: "wrong_status")
}

fn pass(caller: SignedIn<Text>, request: Request, board: Str, id: Str) -> Response {
  database.write(request, caller, (state, tx) => {
    advance(edit state, edit tx, access.writer(state, tx, board), id, :pass)
  })
}

type Answer = agreed | refused | silent
data Report is Json { answer: Answer }

fn report(caller: SignedIn<Text>, request: Request, board: Str, id: Str, sent: Report) -> Response {
  database.write(request, caller, (state, tx) => {
    record_answer(edit state, edit tx, access.writer(state, tx, board), id, sent.answer)
  })
}

fn record_answer(
  edit state: State,
  edit tx: Tx,
  member: Member,
  id: Str,
  answer: Answer,
) -> Response {
  // A member who never approached the contact learns nothing from the reply.
  claim if member.own_job(old state, id) returns had
      and had.status is :offered | :passed | :lapsed {
    if wrong_status() returns rejection { fails rejection }
  }

  job = member.own_job(state, id)
  if not job.status.was_approached() { fail wrong_status() }

  event: Event = match answer {
    :agreed => agreement(state, member, job)
    :refused => :refuse
    :silent => :give_up
  }

  advance(edit state, edit tx, member, id, event)
}

// This is where a name leaves its private card, for the founder to see.
fn agreement(state: State, member: Member, job: Job) -> Event {
  // It's the name on the reporter's own card for the job's contact, and not on anyone else's.
  claim if succeeds {
    state.contacts.row((member.board, member.person, job.contact)) is some(entry)
      and result == :agree(member.read_card(entry).name)
  }

  if [job.introducer, job.contact].any(person => state.has_refused(member.board, person)) {
    fail error.conflict("A refusal has closed this route.", code: "route_closed")
  }

  contact = state.contacts.get(member.key(job.contact))
    else fail error.conflict("Add this contact to your list again first.", code: "contact_deleted")
  :agree(member.read_card(contact).name)
}

fn moved_on(state: State, board: Str, job: Job, event: Event, now: Moment) -> Job {
  proved require event is not :claim_late
  claim if succeeds {
    result.account == job.account and result.comes_from(job) and job.status is not :refused
  }

  claim if succeeds and result.status is :claimed { event is :claim_in_time }
  claim if succeeds and result.status is :refused { job.status.was_approached() }
  claim if succeeds and result.status is :agreed(name) {
    event == :agree(name) and every position: Position {
      result.positions_at_yes.has(position) == state.lists_at(board, job.contact, position)
    }
  }

  var next = state.as_it_stands(board, job).after(event, now) else fail wrong_status()
  if event is :agree(_) {
    next.positions_at_yes = state.positions_of(board, job.contact)
  }

  next
}

fn advance(edit state: State, edit tx: Tx, member: Member, id: Str, event: Event) -> Response {
  proved require event is not :claim_late

  job = moved_on(state, member.board, member.own_job(state, id), event, tx.now)
  state.update_job(member.board, id, job)
  planner.settle(edit state, edit tx, member.board)
  http.json_of(200, view(state, member, id, job))
}
