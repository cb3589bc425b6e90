// What every change has to pass, whichever route or timer made it. One that breaks a rule saves
// nothing. The rules go by the tables and their indexes, and never ask the planner.
part of state

pub State is saved_state.Stored {
  keeps_members = true

  fn rules(before: State, after: State, edit tx: Tx) {
    kept_refusals = tx.keeps_rule("a refusal is never forgotten", refusals_last(before, after))
    proved require kept_refusals

    own_yes = only_introducer_reports_yes(before, after, tx.user_id)
    kept_own_yes = tx.keeps_rule("only the introducer says that a contact agreed", own_yes)
    proved require kept_own_yes

    heard_no = only_hearer_records_no(before, after, tx.user_id)
    kept_heard_no = tx.keeps_rule("a no is recorded only by someone who could hear it", heard_no)
    proved require kept_heard_no

    own_seat = only_own_seat(before, after, tx.user_id)
    kept_own_seat = tx.keeps_rule("only a member says how many favors they offer", own_seat)
    proved require kept_own_seat

    same_seats = seats_last(before, after)
    kept_seats =
      tx.keeps_rule("a seat keeps its member, and only a supporter's changes its role", same_seats)
    proved require kept_seats

    stays_out = removed_members_stay_out(before, after, tx.user_id)
    kept_out = tx.keeps_rule("only the founder lets a removed account back in", stays_out)
    proved require kept_out

    kept_advisers =
      tx.keeps_rule("just those who were advisers are remembered", advisers_last(before, after))
    proved require kept_advisers

    kept_favors = tx.keeps_rule("a used favor is never given back", used_favors_last(before, after))
    proved require kept_favors

    own_claim = only_own_job_is_claimed(before, after, tx.user_id)
    kept_own_claim = tx.keeps_rule("only its member claims a job, and it's the same job", own_claim)
    proved require kept_own_claim

    own_contacts = only_own_contacts(before, after, tx.user_id)
    kept_own_contacts = tx.keeps_rule("only a member changes their contacts", own_contacts)
    proved require kept_own_contacts

    named_by_founder = only_founder_names_members(before, after, tx.user_id)
    kept_names = tx.keeps_rule("only the founder gives a member a name", named_by_founder)
    proved require kept_names

    founders_targets = only_founder_changes_targets(before, after, tx.user_id)
    kept_targets = tx.keeps_rule("only the founder changes whom a target seeks", founders_targets)
    proved require kept_targets

    if not tx.skips_proof {
      proved require after.may_follow(before)
    }

    guard_promises(before, after, edit tx)
    tx.guard_rule("a company has one target", adds_no_repeat(before, after))
    check_quotas(before, after, edit tx)
  }
}

// These guards are a second line of defense, and never stop a change to data that kept its
// promises.
fn guard_promises(before: State, after: State, edit tx: Tx) {
  claim if before.keeps_promises() and after.may_follow(before) { identical(tx, old tx) }

  tx.guard_rule("only one approach to a person is under way", one_approach_each(before, after))
  tx.guard_rule("a refusal closes every route", refusals_close_routes(before, after))
  tx.guard_rule("nobody is asked for more than they offered", within_favors(before, after))
  tx.guard_rule("no offer outlasts the favor that it needs", offers_follow_seats(before, after))
}

fn one_approach_each(before: State, after: State) -> Bool {
  claim if after.keeps_promises() { result }

  after.jobs.all_changes(before.jobs, ((board, _), _, new) => {
    job = new else return true
    proof one_approach_is_counted(after, board, job.contact)
    after.jobs.count_by(it => it.under_way_to, (board, job.contact)) <= 1
  })
}

fn refusals_close_routes(before: State, after: State) -> Bool {
  claim if after.keeps_promises() { result }

  after.jobs.all_changes(before.jobs, ((board, _), _, new) => {
    job = new else return true
    [job.introducer, job.contact].all(person => {
      proof no_job_is_counted_after_a_no(after, board, person)
      under_way = after.jobs.count_by(it => it.under_way_to, (board, person))
        + after.jobs.count_by(it => it.under_way_from, (board, person))
      under_way == 0 or not after.has_refused(board, person)
    })
  })
}

fn within_favors(before: State, after: State) -> Bool {
  claim if every key: (Text, Text) { after.new_favor_fits(before, key) } { result }

  after.jobs.all_changes(before.jobs, ((board, _), earlier, new) => {
    job = new else return true

    // A member who has since offered fewer may still finish what they began.
    if earlier is not none and not job.status.is_under_way() { return true }
    favors = after.seats.get((board, job.introducer))?.favors_per_month else 0
    after.favors_asked(board, job.introducer, job.month()) <= favors
  })
}

// A member who offers fewer favors, or leaves, changes no job by that alone.
fn offers_follow_seats(before: State, after: State) -> Bool {
  claim if after.keeps_promises() { result }

  after.seats.all_changes(
    before.seats,
    ((board, member), _, _) => has_no_excess_offer(after, board, member),
  )
}

fn has_no_excess_offer(state: State, board: Str, member: PersonId) -> Bool {
  claim if state.is_settled(board) { result }

  favors = state.seats.get((board, member))?.favors_per_month else 0
  for ((_, id), job) in state.jobs
      .all_with_key(it => it.under_way_from, (board, member))
      .to_list() {
    prove if state.is_settled(board) { state.offer_fits(board, id) }
    if job.status is :offered and state.favors_asked(board, member, job.month()) > favors {
      return false
    }
  }

  true
}

fn refusals_last(before: State, after: State) -> Bool {
  after.jobs.all_changes(before.jobs, ((board, _), earlier, _) => {
    job = earlier else return true
    job.status is not :refused or not after.boards.has(board)
  })
}

fn only_introducer_reports_yes(before: State, after: State, account: Str) -> Bool {
  after.jobs.all_changes(before.jobs, (_, earlier, new) => {
    job = new else return true
    job.status is not :agreed(_) or (earlier is some(had) and had.account == account)
  })
}

// That's a member who approached the person, or the founder after their yes.
fn only_hearer_records_no(before: State, after: State, account: Str) -> Bool {
  after.jobs.all_changes(before.jobs, ((board, _), earlier, new) => {
    job = new else return true
    if job.status is not :refused { return true }
    had = earlier else return false
    (_, seat) = before.seats.find(it => it.account, (account, board)) else return false
    had.contact == job.contact and match had.status {
      :agreed(_) => had.account == account or seat.role is :founder(_)
      :claimed | :silent | :called_off => had.account == account
      :offered | :passed | :lapsed | :refused => false
    }
  })
}

fn only_own_seat(before: State, after: State, account: Str) -> Bool {
  after.seats.all_changes(before.seats, (_, _, new) => {
    if new is some(seat) { seat.account == account } else { true }
  })
}

fn seats_last(before: State, after: State) -> Bool {
  after.seats.all_changes(before.seats, (_, earlier, new) => {
    (some(had), some(seat)) = (earlier, new) else return true
    is_promotion = had.role is :supporter and seat.role is :adviser(_)
    seat.id == had.id and seat.account == had.account and (seat.role == had.role or is_promotion)
  })
}

// Whoever loses a seat by someone else's change is on record until they're an adviser again. That
// takes the founder's invitation, by `only_founder_names_members`.
fn removed_members_stay_out(before: State, after: State, account: Str) -> Bool {
  seats_follow_records = after.seats.all_changes(before.seats, ((board, _), earlier, new) => {
    match (earlier, new) {
      (some(had), none) => had.account == account
        or after.removals.has((board, had.account))
        or not after.boards.has(board)
      (none, some(seat)) =>
        seat.role is not :supporter or not before.removals.has((board, seat.account))
      else => true
    }
  })

  seats_follow_records
    and after.removals.all_changes(before.removals, ((board, removed), _, new) => {
      if new is not none or not after.boards.has(board) { return true }
      (_, seat) = after.seats.find(it => it.account, (removed, board)) else return false
      seat.role is :adviser(_)
    })
}

fn advisers_last(before: State, after: State) -> Bool {
  are_recorded = after.seats.all_changes(before.seats, (key, earlier, new) => {
    if earlier?.role is not some(:adviser(_)) or new is not none { return true }
    after.former_advisers.has(key) or not after.boards.has(key.0)
  })

  are_recorded and after.former_advisers.all_changes(before.former_advisers, (key, _, new) => {
    if new is none { return not after.boards.has(key.0) }
    before.seats.get(key)?.role is some(:adviser(_))
  })
}

// Only an offer that's still out may be withdrawn. Any other job goes on counting for its member.
fn used_favors_last(before: State, after: State) -> Bool {
  after.jobs.all_changes(before.jobs, ((board, _), earlier, new) => {
    had = earlier else return true
    if had.status is :offered or not after.boards.has(board) { return true }
    new is some(job)
      and job.introducer == had.introducer
      and job.offered_at == had.offered_at
      and job.status is not :offered
  })
}

// Claimed in time or late, it's the row that was offered, so it counts for the same one favor.
fn only_own_job_is_claimed(before: State, after: State, account: Str) -> Bool {
  after.jobs.all_changes(before.jobs, (_, earlier, new) => {
    job = new else return true
    if job.status is not :claimed { return true }
    had = earlier else return false
    had.account == account
      and had.status is :offered | :passed | :lapsed
      and job == Job { ..had, status: :claimed, since: job.since }
  })
}

// The founder sees the name in a role, so nobody else may put a supporter's there.
fn only_founder_names_members(before: State, after: State, account: Str) -> Bool {
  invited_by_founder = after.invitations.all_changes(
    before.invitations,
    ((board, inviter, _), _, new) => {
      if new?.role is none | some(:supporter) { return true }
      seat = before.seats.get((board, inviter)) else return false
      seat.role is :founder(_) and seat.account == account
    },
  )

  invited_by_founder and after.seats.all_changes(before.seats, ((board, person), earlier, new) => {
    seat = new else return true
    if seat.role is :supporter or earlier?.role == seat.role { return true }
    if seat.role is :founder(_) and not before.boards.has(board) { return true }
    used_invitation(before, after, board, person, seat.role)
  })
}

fn used_invitation(before: State, after: State, board: Str, person: PersonId, role: Role) -> Bool {
  claim every inviter: PersonId {
    if before.invitations.row((board, inviter, person)) is some(invitation)
        and invitation.role == role
        and after.invitations.row((board, inviter, person)) is none {
      result
    }
  }

  before.invitations.all().under(board).to_list().any(((key, invitation)) => {
    key.2 == person and invitation.role == role and not after.invitations.has(key)
  })
}

// Anyone's change may move a target's progress. All the rest is hers, and so is adding or dropping
// it, unless it repeats an older one.
fn only_founder_changes_targets(before: State, after: State, account: Str) -> Bool {
  after.targets.all_changes(before.targets, (key, earlier, new) => {
    if earlier is some(dropped) and new is none and before.is_repeat(key, dropped) { return true }
    if earlier is some(had)
        and new is some(target)
        and target == Target { ..had, progress: target.progress } {
      return true
    }

    (_, seat) = before.seats.find(it => it.account, (account, key.0)) else return false
    seat.role is :founder(_)
  })
}

fn adds_no_repeat(before: State, after: State) -> Bool {
  after.targets.all_changes(before.targets, ((board, _), earlier, new) => {
    target = new else return true
    earlier?.company == target.company
      or after.targets.count_by(it => it.company, (board, target.company_key())) == 1
  })
}

fn only_own_contacts(before: State, after: State, account: Str) -> Bool {
  after.contacts.all_changes(before.contacts, ((board, member, _), _, new) => {
    // A list is deleted once its board or its seat has gone.
    if new is none and not after.boards.has(board) { return true }
    seat = after.seats.get((board, member)) else return new is none
    is_own_card = if new is some(contact) { contact.card.owner == account } else { true }
    is_own_card and seat.account == account
  })
}

// A request may break these, so each has a message, which is sent with a 409.
fn check_quotas(before: State, after: State, edit tx: Tx) {
  few_members = after.seats.all_changes(before.seats, ((board, _), _, _) => {
    after.seats.count_under(board) <= 100
  })

  tx.guard_rule("member quota", few_members, message: "A board has room for 100 members.")

  few_invitations = after.invitations.all_changes(
    before.invitations,
    ((board, member, _), _, _) => { after.invitations.count_under((board, member)) <= 100 },
  )

  tx.guard_rule("invitation quota", few_invitations, message: "You have 100 invitations out.")

  few_contacts = after.contacts.all_changes(before.contacts, ((board, member, _), _, _) => {
    after.contacts.count_under((board, member)) <= 1_000
  })

  tx.guard_rule("contact quota", few_contacts, message: "You can list 1,000 contacts at most.")

  few_targets = after.targets.all_changes(before.targets, ((board, _), _, _) => {
    after.targets.count_under(board) <= 200
  })

  tx.guard_rule("target quota", few_targets, message: "A board has room for 200 targets.")

  few_set_aside = after.targets.all_changes(before.targets, (_, _, new) => {
    if new is some(target) { target.set_aside.size <= 20 } else { true }
  })

  tx.guard_rule("set-aside quota", few_set_aside, message: "A target can have 20 people set aside.")

  few_boards = after.seats.all_new_values(
    before.seats,
    seat => seat.account,
    account => {
      after.seats.all_by(it => it.account).under(account).count() <= 20
    },
  )

  tx.guard_rule("board quota", few_boards, message: "You can be on 20 boards at most.")
}
