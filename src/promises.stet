// The rules in NOTES.md, as facts about all of a board's rows. rules.stet has every change prove
// that it keeps them true. They name no index, so a slip in one can't weaken them.
part of state

// ## Only one approach to a person is under way

pub spec fn State.approaches_nobody_twice(self, board: Str) -> Bool {
  every a: Text {
    every b: Text {
      if @under_way(board, a) is some(first) and @under_way(board, b) is some(second) {
        a == b or first.contact != second.contact
      }
    }
  }
}

pub spec fn State.under_way(self, board: Str, id: Str) -> Job? {
  job = try @jobs.row((board, id))
  if job.status is :offered | :claimed { job } else { none }
}

proof fn one_approach_is_counted(state: State, board: Text, person: PersonId) {
  claim if state.approaches_nobody_twice(board) {
    state.jobs.rows_with(it => it.under_way_to, (board, person)).size() <= 1
  }

  rows = state.jobs.rows_with(it => it.under_way_to, (board, person))
  if rows.size() > 1 {
    (a, b) = (rows.keys()[0], rows.keys()[1])
    prove a != b and rows.has(a) and rows.has(b)
    prove a.0 == board and state.under_way(board, a.1)?.contact == person
    prove b.0 == board and state.under_way(board, b.1)?.contact == person
  }
}

// ## A refusal closes every route

pub spec fn State.said_no(self, board: Str, person: PersonId) -> Bool {
  any id: Text {
    @jobs.row((board, id)) is some(job) and job.contact == person and job.status is :refused
  }
}

pub spec fn State.jobs_avoid_refusals(self, board: Str) -> Bool {
  every id: Text { @job_avoids_refusals(board, id) }
}

pub spec fn State.job_avoids_refusals(self, board: Str, id: Str) -> Bool {
  job = @under_way(board, id) else return true
  not @said_no(board, job.introducer) and not @said_no(board, job.contact)
}

// A chain's first hop is its job, so this is about the people after those two.
pub spec fn State.chains_avoid_refusals(self, board: Str) -> Bool {
  every id: Text {
    if @targets.row((board, id))?.progress is some(:pursued(plan)) {
      every i in 2..plan.chain.size { not @said_no(board, plan.chain[i]) }
    }
  }
}

proof fn no_job_is_counted_after_a_no(state: State, board: Text, person: PersonId) {
  claim if state.jobs_avoid_refusals(board) and state.said_no(board, person) {
    state.jobs.rows_with(it => it.under_way_to, (board, person)).size() == 0
      and state.jobs.rows_with(it => it.under_way_from, (board, person)).size() == 0
  }

  to = state.jobs.rows_with(it => it.under_way_to, (board, person))
  if to.size() > 0 {
    prove state.under_way(board, to.keys()[0].1)?.contact == person
  }

  from = state.jobs.rows_with(it => it.under_way_from, (board, person))
  if from.size() > 0 {
    prove state.under_way(board, from.keys()[0].1)?.introducer == person
  }
}

// ## All of them

pub spec fn State.keeps_promises(self) -> Bool {
  every board: Text { @keeps_promises_on(board) }
}

pub spec fn State.keeps_promises_on(self, board: Str) -> Bool {
  @approaches_nobody_twice(board) and @jobs_avoid_refusals(board) and @chains_avoid_refusals(board)
}

pub proof fn new_state_keeps_promises() { claim State {}.keeps_promises() }
