// The founder's routes for the companies that she wants to reach. founder_views.stet makes their
// replies.
import error
import json { Json }
import server/http { Created, Reply, Request, Response, SignedIn }
import server/saved_state { Tx }
import server/verbs { Verbs }
import ./access
import ./founder_views { Step, Targets, steps_of, target_view, targets_of }
import ./pages { Page, Wanted }
import ./people { Department, Name }
import ./planner
import ./state { Ask, State, Target, database, new_ask_keeps_promises, unplanned }

pub fn add_routes(edit router: http.Router<Text>) {
  router.read("GET /boards/:board/targets", list)
  router.write("POST /boards/:board/targets", add)
  router.write("PUT /boards/:board/targets/:id", change)
  router.write("DELETE /boards/:board/targets/:id", delete)
  router.read("GET /boards/:board/targets/:id/steps", list_steps)
}

fn list(caller: SignedIn<Text>, request: Request, board: Str) -> Targets {
  database.read(request, state => {
    access.viewer(state, caller, board).must_be_founder()
    targets_of(state, board)
  })
}

fn in_order(departments: [Department]) -> List<Department> {
  Department.all.filter(department => departments.has(department))
}

data NewTarget is Json { company: Name, departments: List<Department> = [], ask: Ask? }

fn add(caller: SignedIn<Text>, request: Request, board: Str, new: NewTarget) -> Response {
  database.write(request, caller, (state, tx) => {
    access.writer(state, tx, board).must_be_founder()
    id = tx.new_id()
    target = Target {
      company: new.company,
      departments: in_order(new.departments),
      ask: new.ask,
      progress: unplanned,
    }

    if state.target_for(board, target.company) is not none {
      fail error.conflict("That company is a target already.", code: "already_target")
    }

    state.targets.insert((board, id), target)
    planner.settle(edit state, edit tx, board)
    Created(target_view(state, board, id)).respond()
  })
}

// Both replace what the target had, so one that's left out is cleared.
data TargetChange is Json { departments: List<Department> = [], ask: Ask? }

fn change(
  caller: SignedIn<Text>,
  request: Request,
  board: Str,
  id: Str,
  new: TargetChange,
) -> Response {
  database.write(request, caller, (state, tx) => {
    access.writer(state, tx, board).must_be_founder()
    set_departments_and_ask(edit state, edit tx, board, id, new)
    http.json_of(200, target_view(state, board, id))
  })
}

// Planning may make an offer just because time has passed, so a new ask alone doesn't set it off.
fn set_departments_and_ask(edit state: State, edit tx: Tx, board: Str, id: Str, new: TargetChange) {
  target = error.found(state.targets.get((board, id)))
  departments = in_order(new.departments)
  state.targets.put((board, id), Target { ..target, departments, ask: new.ask })
  if departments != target.departments {
    planner.settle(edit state, edit tx, board)
  } else {
    proof new_ask_keeps_promises(old state, state, board, id)
  }
}

fn delete(caller: SignedIn<Text>, request: Request, board: Str, id: Str) -> Response {
  database.write(request, caller, (state, tx) => {
    access.writer(state, tx, board).must_be_founder()
    if not state.targets.has((board, id)) { fail error.not_found() }
    state.targets.remove((board, id))
    planner.settle(edit state, edit tx, board)
    http.empty(204)
  })
}

fn list_steps(
  caller: SignedIn<Text>,
  request: Request,
  board: Str,
  id: Str,
  wanted: Wanted,
) -> Page<Step> {
  database.read(request, state => {
    access.viewer(state, caller, board).must_be_founder()
    steps_of(state, board, id, wanted)
  })
}
