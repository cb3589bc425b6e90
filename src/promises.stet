// The rules in NOTES.md, as facts about all of a board's rows. rules.stet has every change prove
// that it keeps them true.
part of state

// ## Only one approach to a person is under way

pub spec fn State.approaches_nobody_twice(self, board: Str) -> Bool {
  every a: Text {
    every b: Text {
      if @under_way(board, a) is some(first) and @under_way(board, b) is some(second) {
        a == b or first.contact != second.contact
      }
    }
  }
}

pub spec fn State.under_way(self, board: Str, id: Str) -> Job? {
  job = try @jobs.row((board, id))
  if job.status is :offered | :claimed { job } else { none }
}

// ## A refusal closes every route, and nobody is sent to someone who has been an adviser

pub spec fn State.said_no(self, board: Str, person: PersonId) -> Bool {
  any id: Text {
    @jobs.row((board, id)) is some(job) and job.contact == person and job.status is :refused
  }
}

pub spec fn State.has_advised(self, board: Str, person: PersonId) -> Bool {
  @seats.row((board, person))?.role is some(:adviser(_))
    or @former_advisers.row((board, person)) is not none
}

pub spec fn State.is_off_limits(self, board: Str, person: PersonId) -> Bool {
  @said_no(board, person) or @has_advised(board, person)
}

pub spec fn State.jobs_spare_refusers_and_advisers(self, board: Str) -> Bool {
  every id: Text { @job_spares_refusers_and_advisers(board, id) }
}

// A job that's under way is to neither of those. It may be from an adviser, but not from a refuser.
pub spec fn State.job_spares_refusers_and_advisers(self, board: Str, id: Str) -> Bool {
  job = @under_way(board, id) else return true
  not @said_no(board, job.introducer) and not @is_off_limits(board, job.contact)
}

pub spec fn State.chains_spare_refusers_and_advisers(self, board: Str) -> Bool {
  every id: Text {
    if @targets.row((board, id)) is some(target) {
      @chain_spares_refusers_and_advisers(board, target.progress)
    }
  }
}

// A chain's first hop is its job, so this is about the people after those two.
pub spec fn State.chain_spares_refusers_and_advisers(self, board: Str, progress: Progress) -> Bool {
  :pursued(plan) = progress else return true
  every i in 2..plan.chain.size { not @is_off_limits(board, plan.chain[i]) }
}

// ## Nobody is asked for more favors than they offered

pub spec fn State.favors_offered(self, board: Str, member: PersonId) -> Int {
  @seats.row((board, member))?.favors_per_month else 0
}

// Each job that was offered to the member that month uses a favor, however it ended.
pub spec fn State.jobs_in_month(
  self,
  board: Str,
  member: PersonId,
  month: time.Date,
) -> SpecMap<(Text, Text), Job> {
  @jobs.contents()
    .filter((key, job) => key.0 == board and job.introducer == member and job.month() == month)
}

pub spec fn State.favors_used(self, board: Str, member: PersonId, month: time.Date) -> Int {
  @jobs_in_month(board, member, month).size()
}

// A job that's claimed may be over the limit, if its member has offered fewer since.
pub spec fn State.offer_fits(self, board: Str, id: Str) -> Bool {
  job = @jobs.row((board, id)) else return true
  job.status is not :offered
    or @favors_used(board, job.introducer, job.month()) <= @favors_offered(board, job.introducer)
}

pub spec fn State.offers_fit(self, board: Str) -> Bool {
  every id: Text { @offer_fits(board, id) }
}

// A job that has been added or claimed since `before` is within its member's favors.
pub spec fn State.new_favor_fits(self, before: State, key: (Text, Text)) -> Bool {
  job = @jobs.row(key) else return true
  earlier = before.jobs.row(key)
  identical(earlier, some(job))
    or (earlier is not none and not (job.status is :offered | :claimed))
    or @favors_used(key.0, job.introducer, job.month()) <= @favors_offered(key.0, job.introducer)
}

// Whoever has been asked for another favor since `before` is still within what they offer.
pub spec fn State.stays_within_favors(self, before: State, board: Str) -> Bool {
  every member: PersonId {
    every month: time.Date {
      @favors_used(board, member, month)
        <= max(before.favors_used(board, member, month), @favors_offered(board, member))
    }
  }
}

// ## Someone is shown as a yes, and named to the founder, only from their yes until their no

pub spec fn State.is_standing_yes(self, board: Str, job: Job) -> Bool {
  job.status is :agreed(_) and not @said_no(board, job.contact)
}

pub spec fn State.shown_status(self, board: Str, job: Job) -> Status {
  if job.status is :agreed(_) and @said_no(board, job.contact) { :refused } else { job.status }
}

pub spec fn State.founder_may_see(self, board: Str, person: PersonId, name: Str) -> Bool {
  (@seats.row((board, person))?.role is some(:founder(given) | :adviser(given)) and given == name)
    or any id: Text {
      @jobs.row((board, id)) is some(job)
        and job.contact == person
        and job.status is :agreed(agreed)
        and agreed == name
        and not @said_no(board, person)
    }
}

// ## A target is reached when, and only when, someone who fits it has agreed and isn't set aside

pub spec fn State.lists_at(self, board: Str, person: PersonId, position: Position) -> Bool {
  any member: PersonId {
    @contacts.row((board, member, person)) is some(entry)
      and entry.company == position.company
      and entry.department == position.department
  }
}

pub spec fn Search.is_met_by(self, position: Position) -> Bool {
  position.company == @company and (@departments.size == 0 or @departments.has(position.department))
}

pub spec fn State.yes_counts_for(self, board: Str, id: Str, search: Search) -> Bool {
  job = @jobs.row((board, id)) else return false
  @is_standing_yes(board, job)
    and not search.set_aside.has(job.contact)
    and any position: Position {
      search.is_met_by(position)
        and (job.positions_at_yes.has(position) or @lists_at(board, job.contact, position))
    }
}

pub spec fn State.progress_follows_yeses(
  self,
  board: Str,
  search: Search,
  progress: Progress,
) -> Bool {
  if progress is :reached(id) { return @yes_counts_for(board, id, search) }
  every id: Text { not @yes_counts_for(board, id, search) }
}

pub spec fn State.target_follows_yeses(self, board: Str, target: Target) -> Bool {
  if target.search() returns search { @progress_follows_yeses(board, search, target.progress) }
}

pub spec fn State.targets_follow_yeses(self, board: Str) -> Bool {
  every id: Text {
    if @targets.row((board, id)) is some(target) { @target_follows_yeses(board, target) }
  }
}

pub spec fn Target.only_progressed_from(self, earlier: Target) -> Bool {
  identical(self, Target { ..earlier, progress: @progress })
}

pub spec fn State.is_reached_alike(self, before: State, key: (Text, Text)) -> Bool {
  had = before.targets.row(key) else return @targets.row(key) is none
  target = @targets.row(key) else return false
  if had.search() returns _ {
    (target.progress is :reached(_)) == (had.progress is :reached(_))
  }
}

// ## All of them

// Planning makes this true of any board.
pub spec fn State.is_settled(self, board: Str) -> Bool {
  opaque
  @has_only_fair_plans(board) and @targets_follow_yeses(board)
}

pub spec fn State.has_only_fair_plans(self, board: Str) -> Bool {
  opaque
  @jobs_spare_refusers_and_advisers(board)
    and @chains_spare_refusers_and_advisers(board)
    and @offers_fit(board)
}

pub spec fn State.keeps_promises(self) -> Bool {
  opaque
  every board: Text { @approaches_nobody_twice(board) and @is_settled(board) }
}

pub proof fn new_state_keeps_promises() { claim State {}.keeps_promises() }

pub spec fn State.may_follow(self, before: State) -> Bool {
  opaque
  not before.keeps_promises()
    or (@keeps_promises() and every key: (Text, Text) { @new_favor_fits(before, key) })
}

// The job may start again: it's within its member's favors, and nobody else is approaching its
// contact.
pub spec fn State.has_room_for(self, board: Str, id: Str, job: Job) -> Bool {
  @favors_used(board, job.introducer, job.month()) <= @favors_offered(board, job.introducer)
    and every other: Text {
      other == id or @under_way(board, other)?.contact != job.contact
    }
}

// What a change may do before it plans `board` again: edit that board, move its jobs on, withdraw
// an offer, or claim a job late.
pub spec fn State.is_edit_of(self, before: State, board: Str) -> Bool {
  jobs_move_on = every id: Text {
    (earlier, later) = (before.jobs.row((board, id)), @jobs.row((board, id)))
    identical(earlier, later)
      or (identical(@seats, before.seats)
        and earlier is some(was)
        and if later is some(job) {
          job.comes_from(was) or (job.is_late_claim_of(was) and @has_room_for(board, id, job))
        } else {
          was.status is :offered
        })
  }

  jobs_move_on and @uses_no_more_favors(before, board) and @has_same_other_boards(before, board)
}

pub spec fn State.has_same_other_boards(self, before: State, board: Str) -> Bool {
  every other: Text { other == board or @has_same_board(before, other) }
}

pub spec fn State.has_same_board(self, before: State, board: Str) -> Bool {
  (every id: Text {
    identical(@jobs.row((board, id)), before.jobs.row((board, id)))
  })
    and (every id: Text {
      identical(@targets.row((board, id)), before.targets.row((board, id)))
    })
    and (every member: PersonId {
      identical(@seats.row((board, member)), before.seats.row((board, member)))
        and identical(
          @former_advisers.row((board, member)),
          before.former_advisers.row((board, member)),
        )
    })
    and (every member: PersonId {
      every person: PersonId {
        identical(
          @contacts.row((board, member, person)),
          before.contacts.row((board, member, person)),
        )
      }
    })
    and @uses_no_more_favors(before, board)
}

pub spec fn State.uses_no_more_favors(self, before: State, board: Str) -> Bool {
  every member: PersonId {
    every month: time.Date {
      @favors_used(board, member, month) <= before.favors_used(board, member, month)
    }
  }
}
