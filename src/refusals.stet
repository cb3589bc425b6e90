// The route by which the founder records a no. A member's is in approaches.stet.
import server/http { Request, Response, SignedIn }
import server/verbs { Verbs }
import ./access
import ./founder_views { step_of }
import ./planner
import ./state { database }

pub fn add_routes(edit router: http.Router<Text>) {
  router.write("POST /boards/:board/steps/:id/refuse", refuse)
}

// After a yes the founder does the talking, so she may be the one who hears a change of mind.
fn refuse(caller: SignedIn<Text>, request: Request, board: Str, id: Str) -> Response {
  database.write(request, caller, (state, tx) => {
    access.writer(state, tx, board).must_be_founder()
    yes = access.standing_yes(state, board, id)
    job = yes.after(:refuse, tx.now) else panic("a no can follow a yes")
    state.update_job(board, id, job)
    planner.settle(edit state, edit tx, board)
    http.json_of(200, step_of(state, board, id, job))
  })
}
