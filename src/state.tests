// These break each rule on purpose. The routes never do, so nothing else would notice if a rule
// were weakened.
import ./samples { aim_at, board, know, put_job, seat }

// Returns the name or message of the rule that stops `account` from making this edit, if any does.
fn broken_rule(before: State, account: Str, make_edit: fn(edit State)) -> Text? {
  var after = copy before, tx = saved_state.fake_tx(account, Moment.epoch())
  make_edit(edit after)
  saved_state.run_rules(before, after, edit tx)
  tx.broken_rule.map(rule => "{rule.text()}")
}

// Ann and Bo each offer one favor a month, and Ann's has gone on a job about Pat.
fn with_job(status: job.Status) -> State {
  var state = State {}
  state.boards.put(board, Board { title: "Loom", review_at: Moment.epoch() })
  for name in ["ann", "bo", "pat"] { seat(edit state, name, :supporter, favors: 1) }
  put_job(edit state, "ann", "pat", status)
  state
}

test "only one approach to a person is under way" {
  before = with_job(each(:offered, :claimed))
  expect broken_rule(before, "", state => put_job(edit state, "bo", "quin", :offered)) is none
  expect broken_rule(before, "", state => put_job(edit state, "bo", "pat", :offered))
    == "only one approach to a person is under way"
}

test "no job to or through a person starts after their refusal, or outlasts it" {
  (from, to) = each(("bo", "pat"), ("pat", "quin"))
  expect broken_rule(with_job(:refused), "", state => put_job(edit state, from, to, :offered))
    == "a refusal closes every route"

  var before = with_job(:silent)
  put_job(edit before, from, to, :claimed)
  expect broken_rule(before, "ann", state => put_job(edit state, "ann", "pat", :refused))
    == "a refusal closes every route"
}

test "a refusal is never forgotten" {
  expect broken_rule(with_job(:refused), "ann", state => state.jobs.remove((board, "ann pat")))
    == "a refusal is never forgotten"
}

test "nobody is asked for more in a month than they offered" {
  before = with_job(each(:offered, :passed, :agreed("Pat")))
  expect broken_rule(before, "", state => put_job(edit state, "ann", "quin", :offered))
    == "nobody is asked for more than they offered"

  february = Moment.epoch() + 24h * 31
  expect broken_rule(before, "", state => put_job(edit state, "ann", "quin", :offered, february))
    is none
}

test "an offer can't stay out once its member offers too few favors, or leaves" {
  (before, rule) = (with_job(:offered), "no offer outlasts the favor that it needs")
  expect broken_rule(before, "ann", state => seat(edit state, "ann", :supporter, 2)) is none
  expect broken_rule(before, "ann", state => seat(edit state, "ann", :supporter, 0)) == rule
  expect broken_rule(before, "ann", state => state.seats.remove((board, PersonId("ann")))) == rule
}

test "a member may offer fewer favors than they've already claimed" {
  expect broken_rule(with_job(:claimed), "ann", state => seat(edit state, "ann", :supporter, 0))
    is none
}

test "only the introducer says that a contact agreed" {
  account = each("ann", "fay", "")
  broken = broken_rule(
    with_job(:claimed),
    account,
    state => put_job(edit state, "ann", "pat", :agreed("Pat")),
  )
  expect (broken is none) == (account == "ann")
}

test "nobody can record a yes for a job that they never had" {
  expect broken_rule(
    with_job(:silent),
    "bo",
    state => put_job(edit state, "bo", "pat", :agreed("Pat")),
  ) == "only the introducer says that a contact agreed"
}

test "a no comes from the member who approached that person, or from the founder after a yes" {
  status: job.Status =
    each(:offered, :passed, :lapsed, :claimed, :silent, :called_off, :agreed("Pat"))
  var before = with_job(status)
  seat(edit before, "fay", :founder("Fay"))
  before.seats.put(("other", PersonId("gus")), Seat {
    id: "gus",
    account: "gus",
    role: :founder("Gus"),
    favors_per_month: 0,
  })

  account = each("ann", "bo", "fay", "gus", "")
  broken = broken_rule(before, account, state => put_job(edit state, "ann", "pat", :refused))
  expect (broken is none)
    == ((account == "ann" and status.was_approached())
      or (account == "fay" and status is :agreed(_)))
}

test "a no isn't recorded by someone who has left, or without a job for that person" {
  var before = with_job(:silent)
  rule = "a no is recorded only by someone who could hear it"
  expect broken_rule(before, "ann", state => put_job(edit state, "ann", "quin", :refused)) == rule
  for_quin = Job { ..before.job(board, "ann pat"), contact: PersonId("quin"), status: :refused }
  expect broken_rule(before, "ann", state => state.jobs.put((board, "ann pat"), for_quin)) == rule

  before.seats.remove((board, PersonId("ann")))
  expect broken_rule(before, "ann", state => put_job(edit state, "ann", "pat", :refused)) == rule
}

test "only a member changes their contacts, and has 1,000 at most" {
  (account, count) = (each("ann", "bo"), each(1_000, 1_001))
  broken = broken_rule(with_job(:silent), account, state => {
    for n in 0..count { know(edit state, "ann", "c{n}") }
  })

  expect (broken is none) == (account == "ann" and count == 1_000)
}

fn invite(edit state: State, inviter: Str, invitee: Str, role: Role) {
  invitation = Invitation { code_hash: invitee, role, expires: Moment.epoch() }
  state.invitations.put((board, PersonId(inviter), PersonId(invitee)), invitation)
}

test "only the founder's invitation has a name" {
  var before = with_job(:silent)
  seat(edit before, "fay", :founder("Fay"))
  (account, inviter) = (each("fay", "ann"), each("fay", "ann"))
  broken =
    broken_rule(before, account, state => invite(edit state, inviter, "sam", :adviser("Sam")))
  expect (broken is none) == (account == "fay" and inviter == "fay")
}

test "a seat has only the name that its invitation gave it" {
  var before = with_job(:silent)
  invite(edit before, "fay", "cy", :adviser("Cy"))
  invite(edit before, "ann", "sam", :supporter)
  who = each("cy", "sam", "pat")
  role: Role = each(:adviser("Cy"), :adviser("Sam"), :founder("Cy"))
  broken = broken_rule(before, who, state => {
    _ = state.invitations.remove_range(:under(board))
    seat(edit state, who, role)
  })

  expect (broken is none) == (who == "cy" and role == :adviser("Cy"))
}

test "a supporter becomes an adviser only by using up his invitation himself" {
  var before = with_job(:silent)
  invite(edit before, "fay", "pat", :adviser("Pat"))
  (account, is_used) = (each("pat", "fay", ""), each(false, true))
  broken = broken_rule(before, account, state => {
    if is_used { _ = state.invitations.remove_range(:under(board)) }
    seat(edit state, "pat", :adviser("Pat"))
  })

  expect (broken is none) == (account == "pat" and is_used)
}

test "a seat keeps its id and its account, and an adviser his role" {
  var before = State {}
  seat(edit before, "cy", :adviser("Cy"))
  had = Seat { id: "cy", account: "cy", role: :adviser("Cy"), favors_per_month: 5 }
  row = each(
    Seat { ..had, id: "new" },
    Seat { ..had, account: "eve" },
    Seat { ..had, role: :supporter },
    Seat { ..had, role: :adviser("Cyril") },
  )

  expect broken_rule(before, row.account, state => state.seats.put((board, PersonId("cy")), row))
    == "a seat keeps its member, and only a supporter's changes its role"
}

const stays_out = "only the founder lets a removed account back in"

test "a seat that someone else takes away leaves a record" {
  (account, is_recorded) = (each("bo", "fay"), each(false, true))
  broken = broken_rule(with_founder(), account, state => {
    state.seats.remove((board, PersonId("bo")))
    if is_recorded { state.removals.put((board, "bo"), Removal {}) }
  })

  expect broken == if account == "bo" or is_recorded { none } else { some(stays_out) }
}

test "a removed account comes back only as an adviser, and is on record until then" {
  var before = with_founder()
  before.removals.put((board, "cy"), Removal {})
  invite(edit before, "fay", "cy", :adviser("Cy"))
  expect broken_rule(before, "cy", state => state.removals.remove((board, "cy"))) == stays_out

  (role, is_forgotten) = (each(Role.supporter, Role.adviser("Cy")), each(false, true))
  broken = broken_rule(before, "cy", state => {
    _ = state.invitations.remove_range(:under(board))
    seat(edit state, "cy", role)
    if is_forgotten { state.removals.remove((board, "cy")) }
  })

  expect broken == if role is :supporter { some(stays_out) } else { none }
}

test "an adviser who goes is remembered for good, and nobody else is" {
  var before = with_job(:silent)
  seat(edit before, "cy", :adviser("Cy"))
  (who, is_recorded) = (each("cy", "bo"), each(false, true))
  key = (board, PersonId(who))
  rule = "just those who were advisers are remembered"
  broken = broken_rule(before, who, state => {
    state.seats.remove(key)
    if is_recorded { state.former_advisers.put(key, FormerAdviser {}) }
  })

  expect broken == if is_recorded == (who == "cy") { none } else { some(rule) }

  before.former_advisers.put(key, FormerAdviser {})
  expect broken_rule(before, who, state => state.former_advisers.remove(key)) == rule
}

test "a used favor is never given back" {
  before = with_job(each(:passed, :lapsed, :claimed, :silent))
  key = (board, "ann pat")
  (had, rule) = (before.job(board, "ann pat"), "a used favor is never given back")
  expect broken_rule(with_job(:offered), "ann", state => state.jobs.remove(key)) is none
  expect broken_rule(before, "ann", state => state.jobs.remove(key)) == rule

  row = each(
    Job { ..had, introducer: PersonId("bo") },
    Job { ..had, offered_at: had.offered_at - 24h },
    Job { ..had, status: :offered },
  )

  expect broken_rule(before, "ann", state => state.jobs.put(key, row)) == rule
}

test "only its member claims a job, and only if it's on offer, passed or lapsed" {
  status: job.Status = each(:offered, :passed, :lapsed, :silent, :called_off, :agreed("Pat"))
  account = each("ann", "bo", "")
  broken =
    broken_rule(with_job(status), account, state => put_job(edit state, "ann", "pat", :claimed))
  expect (broken is none) == (account == "ann" and not status.was_approached())
}

test "a late claim makes no other job" {
  before = with_job(each(:passed, :lapsed))
  claimed = Job { ..before.job(board, "ann pat"), status: :claimed }
  (id, row) = each(
    ("another", claimed),
    ("ann pat", Job { ..claimed, contact: PersonId("quin") }),
    ("ann pat", Job { ..claimed, target: "Globex" }),
    ("ann pat", Job { ..claimed, account: "bo" }),
  )

  expect broken_rule(before, "ann", state => state.jobs.put((board, id), row))
    == "only its member claims a job, and it's the same job"
}

test "only a member says how many favors they offer" {
  expect broken_rule(State {}, "ann", state => seat(edit state, "ann", :supporter)) is none
  expect broken_rule(State {}, "fay", state => seat(edit state, "ann", :supporter))
    == "only a member says how many favors they offer"
}

test "a board has room for 100 members" {
  var before = State {}
  taken = each(99, 100)
  for n in 0..taken { seat(edit before, "{n}", :supporter) }
  broken = broken_rule(before, "ann", state => seat(edit state, "ann", :supporter))
  expect (broken is none) == (taken == 99)
}

test "an account can be on 20 boards" {
  row = Seat { id: "ann", account: "ann", role: :supporter, favors_per_month: 0 }
  count = each(20, 21)
  broken = broken_rule(State {}, "ann", state => {
    for n in 0..count { state.seats.put(("{n}", PersonId("ann")), row) }
  })

  expect (broken is none) == (count == 20)
}

test "a member can have 100 invitations out" {
  count = each(100, 101)
  broken = broken_rule(State {}, "ann", state => {
    for n in 0..count {
      invitation = Invitation { code_hash: "{n}", role: :supporter, expires: Moment.epoch() }
      state.invitations.put((board, PersonId("ann"), PersonId("{n}")), invitation)
    }
  })

  expect (broken is none) == (count == 100)
}

fn with_founder() -> State {
  var state = with_job(:silent)
  seat(edit state, "fay", :founder("Fay"))
  state
}

test "only a board's founder adds, drops or changes a target, apart from its progress" {
  var before = with_founder()
  seat(edit before, "cy", :adviser("Cy"))
  before.seats.put(("other", PersonId("gus")), Seat {
    id: "gus",
    account: "gus",
    role: :founder("Gus"),
    favors_per_month: 0,
  })

  key = (board, "acme")
  had = Target { company: "Acme", progress: :no_route }
  before.targets.put(key, had)
  account = each("fay", "cy", "ann", "gus", "")
  expect broken_rule(before, account, state => state.targets.put(key, Target {
    ..had,
    progress: :waiting,
  })) is none

  broken = broken_rule(before, account, state => match each(0..6) {
    0 => state.targets.put(key, Target { ..had, departments: [:finance] })
    1 => state.targets.put(key, Target { ..had, ask: "A demo" })
    2 => state.targets.put(key, Target { ..had, set_aside: [PersonId("pat")] })
    3 => state.targets.put(key, Target { ..had, company: "Globex" })
    4 => state.targets.put((board, "globex"), Target { ..had, company: "Globex" })
    else => state.targets.remove(key)
  })

  expect broken
    == if account == "fay" { none } else { some("only the founder changes whom a target seeks") }
}

test "no change gives a company a second target" {
  var before = with_founder()
  aim_at(edit before, "Acme", id: "1")
  aim_at(edit before, "Globex", id: "2")
  expect broken_rule(before, "fay", state => aim_at(edit state, "ACME", id: each("0", "2", "3")))
    == "a company has one target"
}

test "anyone may drop a target that repeats an older one, but not the older one" {
  var before = with_founder()
  for (id, company) in [("1", "Acme"), ("2", "Globex"), ("3", "ACME")] {
    aim_at(edit before, company, id: id)
  }

  id = each("1", "2", "3")
  expect (broken_rule(before, "", state => state.targets.remove((board, id))) is none)
    == (id == "3")
}

test "a board has room for 200 targets" {
  count = each(200, 201)
  broken = broken_rule(with_founder(), "fay", state => {
    for n in 0..count { aim_at(edit state, "{n}") }
  })

  expect (broken is none) == (count == 200)
}

test "a target can have 20 people set aside" {
  count = each(20, 21)
  set_aside = List.filled_by(count, n => PersonId("{n}"))
  broken = broken_rule(with_founder(), "fay", state => {
    state.targets.put((board, "acme"), Target { company: "Acme", set_aside, progress: :no_route })
  })

  expect (broken is none) == (count == 20)
}
