// What happens when nobody does anything: jobs time out, rests end, and favors come back.
import server/http
import server/jobs
import server/rules
import server/saved_state { Tx }
import ./planner
import ./state { State, database, next_midnight, review_at_startup }

pub fn add_routes(edit router: http.Router<Text>) {
  router.background(() => jobs.when_due(database, s => s.jobs.times(it => it.deadline), time_out))
  router.background(() => jobs.when_due(database, s => s.boards.times(it => it.review), review))
}

fn time_out(edit state: State, edit tx: Tx, key: (Text, Text)) {
  (board, id) = key
  job = state.job(board, id).after(:time_out, tx.now) else panic("a job that's due is under way")
  state.update_job(board, id, job)
  planner.settle(edit state, edit tx, board)
}

fn review(edit state: State, edit tx: Tx, board: Str) {
  drop_repeats(edit state, board)
  _ = state.boards.update(board, row => { row.review_at = next_midnight(tx.now) })
  planner.settle(edit state, edit tx, board)
}

// Saved targets become one company when an upgrade makes more names match.
fn drop_repeats(edit state: State, board: Str) {
  claim state.is_edit_of(old state, board)
  claim every key: (Text, Text) {
    identical(state.targets.row(key), (old state).targets.row(key))
      or (state.targets.row(key) is none
        and (old state).targets.row(key) is some(had)
        and (old state).is_repeat(key, had))
  }

  targets = state.targets.all().under(board).to_list()
  repeats = targets.filter(((key, target)) => state.is_repeat(key, target))
  for (key, _) in repeats { state.targets.remove(key) }
}

// If this fails for a board, as on a full disk, the board is still due and its timer tries again.
pub fn review_upgraded_boards() {
  for (id, board) in database.state().boards.all().to_list() {
    if board.review_at != review_at_startup { continue }
    database.change(rules.no_caller(), (state, tx) => review(edit state, edit tx, id)) catch e {
      Log.line("couldn't plan board {id} after an upgrade: {e}")
    }
  }
}
