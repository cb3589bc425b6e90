// The rules in NOTES.md, as facts about all of a board's rows. rules.stet has every change prove
// that it keeps them true. They name no index, so a slip in one can't weaken them.
part of state

// ## Only one approach to a person is under way

pub spec fn State.approaches_nobody_twice(self, board: Str) -> Bool {
  every a: Text {
    every b: Text {
      if @under_way(board, a) is some(first) and @under_way(board, b) is some(second) {
        a == b or first.contact != second.contact
      }
    }
  }
}

pub spec fn State.under_way(self, board: Str, id: Str) -> Job? {
  job = try @jobs.row((board, id))
  if job.status is :offered | :claimed { job } else { none }
}

proof fn one_approach_is_counted(state: State, board: Text, person: PersonId) {
  claim if state.approaches_nobody_twice(board) {
    state.jobs.rows_with(it => it.under_way_to, (board, person)).size() <= 1
  }

  rows = state.jobs.rows_with(it => it.under_way_to, (board, person))
  if rows.size() > 1 {
    (a, b) = (rows.keys()[0], rows.keys()[1])
    prove a != b and rows.has(a) and rows.has(b)
    prove a.0 == board and state.under_way(board, a.1)?.contact == person
    prove b.0 == board and state.under_way(board, b.1)?.contact == person
  }
}

// ## All of them

pub spec fn State.keeps_promises(self) -> Bool {
  every board: Text { @approaches_nobody_twice(board) }
}

pub proof fn new_state_keeps_promises() { claim State {}.keeps_promises() }
