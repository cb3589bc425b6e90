// Closing a board, and clearing up after an account that has been deleted.
import server/http { Request, Response, SignedIn }
import server/jobs
import server/members
import server/saved_state { Tx }
import server/verbs { Verbs }
import ./access
import ./planner
import ./roster
import ./state { State, Sweep, database, old_jobs_use_no_more_favors, sweeping_keeps_promises }

// Other writers wait for a change, so a closed board's rows go this many at a time.
const sweep_batch = 2_000

pub fn add_routes(edit router: http.Router<Text>) {
  router.write("DELETE /boards/:board", close)
  router.background(
    () => jobs.when_due(
      database,
      s => s.sweeps.times(it => it.due),
      (state, tx, board) => { sweep(edit state, board, tx.now, sweep_batch) },
    )
  )

  database.background(
    edit router,
    operator => members.clean_up_removed(operator, database, give_up_a_seat),
  )
}

fn close(caller: SignedIn<Text>, request: Request, board: Str) -> Response {
  database.write(request, caller, (state, tx) => {
    access.writer(state, tx, board).must_be_founder()
    close_board(edit state, edit tx, board)
    http.empty(204)
  })
}

fn close_board(edit state: State, edit tx: Tx, board: Str) {
  state.boards.remove(board)
  _ = state.seats.remove_range(:under(board))
  _ = state.invitations.remove_range(:under(board))
  _ = state.targets.remove_range(:under(board))
  state.sweeps.put(board, Sweep { due: tx.now })
  prove state.is_edit_of(old state, board)
  planner.settle(edit state, edit tx, board)
}

fn sweep(edit state: State, board: Str, now: Moment, batch: Int) {
  claim state.may_follow(old state) by {
    old_jobs_use_no_more_favors(old state, state)
    sweeping_keeps_promises(old state, state, board)
  }

  if state.boards.has(board) or state.targets.count_under(board) > 0 {
    panic("only a closed board is swept")
  }

  _ = state.contacts.remove_range(:under(board), batch)
  _ = state.jobs.remove_range(:under(board), batch)
  _ = state.former_advisers.remove_range(:under(board), batch)
  _ = state.removals.remove_range(:under(board), batch)
  if state.contacts.count_under(board) == 0
      and state.jobs.count_under(board) == 0
      and state.former_advisers.count_under(board) == 0
      and state.removals.count_under(board) == 0 {
    state.sweeps.remove(board)
  } else {
    state.sweeps.put(board, Sweep { due: now + 1ms })
  }
}

// This runs as the deleted account, until it returns false. A founder's board closes with her.
fn give_up_a_seat(edit state: State, edit tx: Tx, _account: Str) -> Bool {
  prove state.may_follow(state)
  seats = state.seats.all_by(it => it.account).under(tx.user_id).to_list()
  ((board, person), seat) = seats.first() else return false
  prove identical(state.seats.row((board, person)), some(seat)) and seat.account == tx.user_id
  if seat.role is :founder(_) {
    close_board(edit state, edit tx, board)
  } else {
    roster.unseat(edit state, edit tx, board, person)
  }

  true
}
