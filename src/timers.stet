// What happens when nobody does anything: jobs time out, rests end, and favors come back.
import server/http
import server/jobs
import server/saved_state { Tx }
import ./planner
import ./state { State, database, next_midnight }
import ./upgrade

pub fn add_routes(edit router: http.Router<Text>) {
  router.background(() => jobs.when_due(database, s => s.jobs.times(it => it.deadline), time_out))
  router.background(() => jobs.when_due(database, s => s.boards.times(it => it.review), review))
}

fn time_out(edit state: State, edit tx: Tx, key: (Text, Text)) {
  (board, id) = key
  job = state.job(board, id).after(:time_out, tx.now) else panic("a job that's due is under way")
  state.update_job(board, id, job)
  planner.settle(edit state, edit tx, board)
}

// Plans a board whose `review_at` has come, which is usually at midnight.
pub fn review(edit state: State, edit tx: Tx, board: Str) {
  // This is also the retry of an upgrade that couldn't be saved. Any other review finds no repeats.
  upgrade.drop_repeats(edit state, board)
  _ = state.boards.update(board, row => { row.review_at = next_midnight(tx.now) })
  planner.settle(edit state, edit tx, board)
}
