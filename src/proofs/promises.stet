// Lemmas about the promises in promises.stet.
part of state

proof fn one_approach_is_counted(state: State, board: Text, person: PersonId) {
  claim if state.approaches_nobody_twice(board) {
    state.jobs.rows_with(it => it.under_way_to, (board, person)).size() <= 1
  }

  rows = state.jobs.rows_with(it => it.under_way_to, (board, person))
  if rows.size() > 1 {
    (a, b) = (rows.keys()[0], rows.keys()[1])
    prove a != b and rows.has(a) and rows.has(b)
    prove a.0 == board and state.under_way(board, a.1)?.contact == person
    prove b.0 == board and state.under_way(board, b.1)?.contact == person
  }
}

proof fn no_job_is_counted_after_a_no(state: State, board: Text, person: PersonId) {
  claim if state.jobs_spare_refusers_and_advisers(board) and state.said_no(board, person) {
    state.jobs.rows_with(it => it.under_way_to, (board, person)).size() == 0
      and state.jobs.rows_with(it => it.under_way_from, (board, person)).size() == 0
  }

  to = state.jobs.rows_with(it => it.under_way_to, (board, person))
  if to.size() > 0 {
    prove state.under_way(board, to.keys()[0].1)?.contact == person
  }

  from = state.jobs.rows_with(it => it.under_way_from, (board, person))
  if from.size() > 0 {
    prove state.under_way(board, from.keys()[0].1)?.introducer == person
  }
}

proof fn no_more_rows(
  earlier: SpecMap<(Text, Text), Job>,
  later: SpecMap<(Text, Text), Job>,
  added: [(Text, Text)],
) {
  require every key: (Text, Text) { earlier.has(key) or added.has(key) or not later.has(key) }
  claim later.size() <= earlier.size() + added.size

  pigeonhole(later.keys(), key => key, earlier.keys() + added)
}

pub proof fn old_jobs_use_no_more_favors(before: State, after: State) {
  require every key: (Text, Text) {
    if after.jobs.row(key) is some(job) {
      before.jobs.row(key) is some(earlier)
        and job.introducer == earlier.introducer
        and job.offered_at == earlier.offered_at
    }
  }

  claim every board: Text { after.uses_no_more_favors(before, board) }

  prove every board: Text {
    every member: PersonId {
      every month: time.Date {
        after.favors_used(board, member, month) <= before.favors_used(board, member, month)
      }
    }
  } by {
    no_more_rows(
      before.jobs_in_month(board, member, month),
      after.jobs_in_month(board, member, month),
      [],
    )
  }
}

pub proof fn same_board_keeps_promises(before: State, after: State, board: Str) {
  require after.has_same_board(before, board)
  require before.approaches_nobody_twice(board), before.is_settled(board)
  claim after.approaches_nobody_twice(board), after.is_settled(board)

  prove every person: PersonId {
    before.said_no(board, person) == after.said_no(board, person)
  }

  prove every person: PersonId {
    every position: Position {
      before.lists_at(board, person, position) == after.lists_at(board, person, position)
    }
  }

  prove every id: Text {
    every search: Search {
      before.yes_counts_for(board, id, search) == after.yes_counts_for(board, id, search)
    }
  }

  prove after.targets_follow_yeses(board)
}

pub proof fn sweeping_keeps_promises(before: State, after: State, board: Str) {
  require after.has_same_other_boards(before, board), identical(after.seats, before.seats)
  require every person: PersonId {
    before.has_advised(board, person) or not after.has_advised(board, person)
  }

  require after.uses_no_more_favors(before, board)
  require every id: Text { after.targets.row((board, id)) is none }
  require every key: (Text, Text) {
    after.jobs.row(key) is none or identical(after.jobs.row(key), before.jobs.row(key))
  }

  claim after.may_follow(before)

  if before.keeps_promises() {
    prove before.approaches_nobody_twice(board) and before.has_only_fair_plans(board)
    prove every person: PersonId {
      before.said_no(board, person) or not after.said_no(board, person)
    }

    prove after.approaches_nobody_twice(board) and after.is_settled(board)
    prove every other: Text {
      if other != board {
        after.approaches_nobody_twice(other) and after.is_settled(other)
      }
    } by {
      same_board_keeps_promises(before, after, other)
    }
  }
}

pub proof fn new_ask_keeps_promises(before: State, after: State, board: Str, id: Str) {
  require identical(after.jobs, before.jobs), identical(after.seats, before.seats)
  require identical(after.contacts, before.contacts)
  require identical(after.former_advisers, before.former_advisers)
  require after.targets.differs_only_at(before.targets, (board, id))
  require before.targets.row((board, id)) is some(had)
    and after.targets.row((board, id)) is some(target)
    and identical(target, Target { ..had, ask: target.ask })
  claim after.may_follow(before)

  if before.keeps_promises() {
    prove every any_board: Text {
      after.approaches_nobody_twice(any_board) and after.is_settled(any_board)
    } by {
      prove before.approaches_nobody_twice(any_board) and before.is_settled(any_board)
      prove before.has_only_fair_plans(any_board)
      prove after.has_only_fair_plans(any_board)
      prove after.targets_follow_yeses(any_board)
    }
  }
}
