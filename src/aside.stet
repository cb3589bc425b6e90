// The founder's routes for going on with a target after a yes that was no help.
import error
import server/http { Request, Response, SignedIn }
import server/saved_state { Tx }
import server/verbs { Verbs }
import ./access
import ./founder_views { target_view }
import ./planner
import ./state { State, Target, database }

pub fn add_routes(edit router: http.Router<Text>) {
  router.write("PUT /boards/:board/targets/:id/aside/:step", set_aside)
  router.write("DELETE /boards/:board/targets/:id/aside/:step", bring_back)
}

fn set_aside(caller: SignedIn<Text>, request: Request, board: Str, id: Str, step: Str) -> Response {
  database.write(request, caller, (state, tx) => {
    access.writer(state, tx, board).must_be_founder()
    set_aside_or_bring_back(edit state, edit tx, board, id, step, is_aside: true)
    http.json_of(200, target_view(state, board, id))
  })
}

fn bring_back(
  caller: SignedIn<Text>,
  request: Request,
  board: Str,
  id: Str,
  step: Str,
) -> Response {
  database.write(request, caller, (state, tx) => {
    access.writer(state, tx, board).must_be_founder()
    set_aside_or_bring_back(edit state, edit tx, board, id, step, is_aside: false)
    http.json_of(200, target_view(state, board, id))
  })
}

// Sets aside the person whose yes `step` shows, for the target `id`, or undoes that.
fn set_aside_or_bring_back(
  edit state: State,
  edit tx: Tx,
  board: Str,
  id: Str,
  step: Str,
  is_aside: Bool,
) {
  claim planner.same_answers(old state, state)
  claim every key: (Text, Text) {
    if (old state).keeps_promises() and key != (board, id) {
      state.is_reached_alike(old state, key)
    }
  } by {
    planner.same_yeses_reach_alike(old state, state, key)
  }

  claim if succeeds {
    state.jobs.row((board, step)) is some(job)
      and state.targets.row((board, id)) is some(changed)
      and changed.set_aside.has(job.contact) == is_aside
  }

  target = error.found(state.targets.get((board, id)))
  person = access.standing_yes(state, board, step).contact
  if target.set_aside.has(person) == is_aside { return }

  var aside = state.still_set_aside(board, target).filter(other => other != person)
  if is_aside { aside.push(person) }
  state.targets.put((board, id), Target { ..target, set_aside: aside })
  planner.settle(edit state, edit tx, board)
}
