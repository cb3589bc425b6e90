import ./job { Status }
import ./people { PersonId, Warmth }
import ./samples { aim_at, board, know, put_job, seat }

// Sam is a member whom the founder doesn't know. Ann can reach Acme through him, and Bo can't.
fn two_hops() -> State {
  var state = State {}
  for name in ["ann", "bo"] { seat(edit state, name, :adviser(name)) }
  seat(edit state, "sam", :supporter)
  know(edit state, "ann", "sam")
  know(edit state, "sam", "pat", at: "Acme")
  aim_at(edit state, "Acme")
  state
}

// Settles the board, and returns the jobs that are under way, oldest first.
fn planned(edit state: State, edit tx: Tx) -> Text {
  settle(edit state, edit tx, board)
  jobs = state.jobs.all().values().filter(job => job.status.is_under_way())
  jobs.map(job => "{Text(job.introducer)}>{Text(job.contact)}").join(" ")
}

fn set_status(edit state: State, contact: Str, status: Status) {
  for key in state.jobs.all_with_key(it => it.under_way_to, (board, PersonId(contact))).keys() {
    expect state.jobs.update(key, job => { job.status = status })
  }
}

fn progress(state: State, company: Str) -> Progress? {
  state.targets.get((board, company))?.progress
}

fn new_tx() -> Tx { saved_state.fake_tx("", Moment.epoch()) }

test "a chain is offered one hop at a time" {
  var state = two_hops(), tx = new_tx()
  expect planned(edit state, edit tx) == "ann>sam"
  set_status(edit state, "sam", :agreed("Sam"))
  expect planned(edit state, edit tx) == "sam>pat"
  set_status(edit state, "pat", :agreed("Pat"))
  expect planned(edit state, edit tx) == ""
  expect progress(state, "Acme") is some(:reached(_))
}

test "a job that comes to nothing is followed by another route" {
  var state = two_hops(), tx = new_tx()
  expect planned(edit state, edit tx) == "ann>sam"
  know(edit state, "bo", "quin", at: "Acme")
  set_status(edit state, "sam", each(:passed, :lapsed, :silent, :refused))
  expect planned(edit state, edit tx) == "bo>quin"
}

test "a target waits for a person who is being approached, and their yes opens its route" {
  var state = two_hops(), tx = new_tx()
  know(edit state, "bo", "sam", warmth: :cool)
  know(edit state, "sam", "quin", at: "Globex")
  aim_at(edit state, "Globex")
  expect planned(edit state, edit tx) == "ann>sam"
  expect progress(state, "Globex") == :waiting
  set_status(edit state, "sam", :agreed("Sam"))
  expect planned(edit state, edit tx) == "sam>pat sam>quin"
}

test "a job for a supporter rests on another member's entry only while that hop is open" {
  var state = two_hops(), tx = new_tx()
  know(edit state, "sam", "pat")
  know(edit state, "bo", "sam", at: "Acme", warmth: :cool)
  expect planned(edit state, edit tx) == "ann>sam"

  offers = state.jobs.all().keys()
  seat(edit state, "bo", :adviser("bo"), favors: 1)
  expect planned(edit state, edit tx) == "ann>sam" and state.jobs.all().keys() == offers
  seat(edit state, "bo", :adviser("bo"), favors: 0)
  expect planned(edit state, edit tx) == "" and progress(state, "Acme") == :no_route
}

test "the best-connected adviser doesn't get every job" {
  var state = State {}, tx = new_tx()
  for name in ["ann", "bo"] { seat(edit state, name, :adviser(name)) }
  for n in 0..4 {
    know(edit state, "ann", "p{n}", at: "C{n}", warmth: :close)
    know(edit state, "bo", "p{n}", at: "C{n}", warmth: :warm)
    aim_at(edit state, "C{n}")
  }

  expect planned(edit state, edit tx) == "ann>p0 ann>p1 bo>p2 ann>p3"
}

test "a refusal further along withdraws an offer, and leaves a claimed job to get its answer" {
  var state = two_hops(), tx = new_tx()
  expect planned(edit state, edit tx) == "ann>sam"
  know(edit state, "bo", "quin", at: "Acme")
  expect planned(edit state, edit tx) == "ann>sam"

  is_claimed = each(false, true)
  if is_claimed { set_status(edit state, "sam", :claimed) }
  put_job(edit state, "bo", "pat", :refused)
  expect planned(edit state, edit tx) == if is_claimed { "ann>sam bo>quin" } else { "bo>quin" }
}

test "an introducer's refusal calls off the job that they claimed" {
  var state = two_hops(), tx = new_tx()
  expect planned(edit state, edit tx) == "ann>sam"
  set_status(edit state, "sam", :claimed)
  put_job(edit state, "bo", "ann", :refused)
  expect planned(edit state, edit tx) == ""
  expect progress(state, "Acme") == :no_route
}

test "offering fewer favors withdraws the latest offers, but no job that's claimed" {
  var state = two_hops(), tx = new_tx()
  know(edit state, "ann", "quin", at: "Globex")
  aim_at(edit state, "Globex")
  expect planned(edit state, edit tx) == "ann>sam ann>quin"

  is_claimed = each(false, true)
  if is_claimed { set_status(edit state, "quin", :claimed) }
  seat(edit state, "ann", :adviser("ann"), favors: 1)
  expect planned(edit state, edit tx) == if is_claimed { "ann>quin" } else { "ann>sam" }
}

test "a board with 20,000 jobs gets no more, and says why" {
  var state = two_hops(), tx = new_tx()
  for n in 0..20_000 { put_job(edit state, "cy", "{n}", :passed) }
  expect planned(edit state, edit tx) == ""
  expect progress(state, "Acme") == :board_full
}

// ## Late claims

// Ann claims her passed job for this person. Returns Acme's chain once the board is planned again.
fn claimed_late(edit state: State, contact: Str) -> Text? {
  id = "ann {contact}"
  put_job(edit state, "ann", contact, :passed)
  expect state.jobs.update((board, id), job => { job.target = "Acme" })
  var tx = new_tx()
  settle(edit state, edit tx, board)

  job = try state.job(board, id).after(:claim_late, tx.now)
  late_plan = try plan_late_claim(state, board, job, tx.now)
  save_late_claim(edit state, edit tx, board, id, job, late_plan)
  some(:pursued(plan)) = progress(state, "Acme") else panic("the target is under way")
  expect plan.job == id and state.job(board, id).status is :claimed
  plan.chain.map(person => Text(person)).join(">")
}

test "a late claim takes the cheapest chain that starts with it, and no cheaper one" {
  var state = two_hops()
  seat(edit state, "tess", :supporter)
  know(edit state, "ann", "tess", warmth: :close)
  know(edit state, "bo", "quin", at: "Acme", warmth: :close)
  know(edit state, "sam", "tess", warmth: :close)
  know(edit state, "tess", "raj", at: "Acme", warmth: :close)

  (warmth, chain) = each((Warmth.warm, "ann>sam>pat"), (Warmth.cool, "ann>sam>tess>raj"))
  know(edit state, "sam", "pat", at: "Acme", warmth: warmth)
  expect claimed_late(edit state, "sam") == chain
}

test "a late claim's later hops may have to wait, but can't be closed" {
  var state = two_hops()
  know(edit state, "sam", "quin", at: "Acme", warmth: :cool)
  (status, chain) = each((Status.silent, "ann>sam>pat"), (Status.refused, "ann>sam>quin"))
  put_job(edit state, "bo", "pat", status)
  expect claimed_late(edit state, "sam") == chain
}

test "another member's entry ends a late claim's chain only at a supporter" {
  var state = two_hops()
  know(edit state, "ann", "quin")
  (contact, chain) = each(("sam", some("ann>sam")), ("quin", none))
  know(edit state, "bo", contact, at: "Acme")
  expect claimed_late(edit state, contact) == chain
}

test "a late claim adds no job, so a full board takes it" {
  var state = two_hops()
  for n in 0..20_000 { put_job(edit state, "cy", "{n}", :passed) }
  expect claimed_late(edit state, "sam") == "ann>sam>pat"
}

// ## Entries that no route may use

// Ann and Bo are advisers, and Sam is a supporter. The rest aren't members.
type Lister = ann | bo | sam
type Person = sam | pat | quin
type Company = acme | globex | elsewhere

// There's no yes, since that makes everyone's entries for the person count.
type Move =
  | list(Lister, Person, Company, Warmth)
  | unlist(Lister, Person)
  | offer_favors(Lister, Few)
  | claim_job(Person)
  | end(Person, Ending)

type Few = Int where 0 <= it <= 2
type Ending = silent | refused

fn make_move(edit state: State, move: Move) {
  match move {
    :list(who, person, company, warmth) => if who.name != person.name {
      know(edit state, who.name, person.name, at: company.name, warmth: warmth)
    }
    :unlist(who, person) =>
      state.contacts.remove((board, PersonId(who.name), PersonId(person.name)))
    :offer_favors(who, favors) =>
      seat(edit state, who.name, if who is :sam { :supporter } else { :adviser(who.name) }, favors)
    :claim_job(person) => set_status(edit state, person.name, :claimed)
    :end(person, :silent) => set_status(edit state, person.name, :silent)
    :end(person, :refused) => set_status(edit state, person.name, :refused)
  }
}

// Every job and each target's progress after each move, without their ids.
fn history(take start: State, moves: [Move]) -> List<Text> {
  var state = start, tx = new_tx(), seen = List<Text>()
  for move in moves {
    make_move(edit state, move)
    settle(edit state, edit tx, board)
    jobs = state.jobs.all().values().map(job => {
      "{Text(job.introducer)}>{Text(job.contact)} for {job.target} {job.status.title()}"
    })

    targets = state.targets.all().values().map(target => match target.progress {
      :pursued(plan) => plan.chain.map(person => Text(person)).join(">")
      else => "{target.progress}"
    })

    seen.push((jobs + targets).join(", "))
  }

  seen
}

test "the list of a member who can't be asked changes nobody's jobs, and no target" (
  moves: List<Move>,
) {
  var state = State {}
  for who in Lister.all { make_move(edit state, :offer_favors(who, 2)) }
  for company in ["acme", "globex"] { aim_at(edit state, company) }

  // Cy offers no favors, and nobody can introduce Tess. Her entry for a member is left out, since
  // it may give someone else a route (README.md).
  seat(edit state, "cy", :adviser("cy"), favors: 0)
  seat(edit state, "tess", :supporter)
  var with_lists = copy state
  for person in Person.all { know(edit with_lists, "cy", person.name, at: "acme") }
  for name in ["pat", "quin"] { know(edit with_lists, "tess", name, at: "globex") }

  expect history(with_lists, moves) == history(state, moves)
}
