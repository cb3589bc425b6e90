// How the data of an earlier release is brought up to date, as the server starts:
// 1. The store converts each old row to today's version, by the `upgrade` functions in
//    upgrade/state.stet and upgrade/job.stet. An old board gets `review_at_startup`.
// 2. Before the server listens, `review_boards` reviews each of those boards, which drops its
//    repeated targets and plans it again.
// 3. If that can't be saved, as on a full disk, the server starts anyway. The board is still due,
//    so the timer in timers.stet tries the same review again.
import server/rules
import ./state { State, database, review_at_startup }
import ./timers

pub fn review_boards() {
  for (id, board) in database.state().boards.all().to_list() {
    if board.review_at != review_at_startup { continue }
    database.change(
      rules.no_caller(),
      (state, tx) => timers.review(edit state, edit tx, id),
    ) catch e {
      Log.line("couldn't plan board {id} after an upgrade: {e}")
    }
  }
}

// Saved targets become one company when an upgrade makes more names match. Planning panics until
// the newer ones have gone.
pub fn drop_repeats(edit state: State, board: Str) {
  claim state.is_edit_of(old state, board)
  claim every key: (Text, Text) {
    identical(state.targets.row(key), (old state).targets.row(key))
      or (state.targets.row(key) is none
        and (old state).targets.row(key) is some(had)
        and (old state).is_repeat(key, had))
  }

  targets = state.targets.all().under(board).to_list()
  repeats = targets.filter(((key, target)) => state.is_repeat(key, target))
  for (key, _) in repeats { state.targets.remove(key) }
}
