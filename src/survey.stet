// What the planner needs to know about a board at one moment: which hops may be used, and what each
// costs. A hop is *open* if it's worth waiting for, and *ready* if it could be offered right now.
//
// A chain *starts* with the founder, one of her advisers or a member who has agreed. She *knows*
// all of those, and her former advisers too. Nobody is sent to someone whom she knows, or who has
// refused. So a former adviser isn't approached, though having been one lets him start nothing.
import ./job { Job, month_of }
import ./people { PersonId, Warmth }
import ./routing { Hop, Reach }
import ./state { Contact, PairKey, Search, State }

// How long a job counts against troubling the same person again.
const memory = 24h * 90

// How long someone is left in peace after they haven't answered.
const rest = 24h * 14

// What each recent job of the person at either end adds to a hop's cost.
const cost_per_job = 2

table base_cost(warmth: Warmth) -> Int {
  :close => 4
  :warm  => 7
  :cool  => 12
}

// An entry in a member's contact list.
pub data Tie { from: PersonId, to: PersonId, warmth: Warmth }

pub type Need = open | ready

pub type Survey {
  pub readonly now: Moment,
  favors_left: Map<PersonId, Int> = Map(),  // of each member who offers any
  recent_jobs: Map<PersonId, Int> = Map(),  // as an introducer or as a contact
  starters: Set<PersonId> = Set(),          // the founder, her advisers and those who have agreed
  former_advisers: Set<PersonId>,
  refused: Set<PersonId> = Set(),
  busy: Set<PersonId> = Set(),               // being approached, or resting
  tried: Set<(PersonId, PersonId)> = Set(),  // hops that lately came to nothing
  links: List<Tie> = [],                     // the ties to members whom the founder doesn't know
}

pub fn Survey.new(state: State, board: Str, now: Moment) -> Survey {
  claim result.has_seen_jobs(state, board), result.has_seen_advisers(state, board)
  claim result.now == now, result.has_seen_favors(state, board)

  var survey = Survey { now, former_advisers: state.former_advisers_of(board) }
  seats = state.seats.all().under(board).to_list()
  for done, ((_, member), seat) in seats {
    invariant survey.has_seen_favors(state, board)
    invariant every i in 0..done {
      seats[i].1.role is :supporter or survey.starters.has(seats[i].0.1)
    }

    if seat.favors_per_month > 0 {
      survey.favors_left[member] =
        seat.favors_per_month - state.favors_asked(board, member, month_of(now))
    }

    if seat.role is not :supporter { survey.starters.add(member) }
  }

  for row in state.jobs.all().under(board) {
    invariant survey.has_seen_advisers(state, board)
    invariant every id: Text {
      if state.jobs.row((board, id)) is some(job) {
        _rest.rows_left().has((board, id)) or survey.has_seen(job)
      }
    }

    survey.add_job(row.value())
  }

  for ((_, member), _) in seats {
    if survey.is_known(member) { continue }
    for row in state.contacts.all_with_key(it => it.person, (board, member)) {
      survey.links.push(tie_of(row.key(), row.value()))
    }
  }

  survey
}

pub spec fn Survey.is_up_to_date(self, state: State, board: Str) -> Bool {
  @has_seen_jobs(state, board)
    and @has_seen_advisers(state, board)
    and @has_seen_favors(state, board)
}

// Everyone who is an adviser, or has been, counts as known.
pub spec fn Survey.has_seen_advisers(self, state: State, board: Str) -> Bool {
  every person: PersonId {
    @former_advisers.has(person) == (state.former_advisers.row((board, person)) is not none)
      and if state.has_advised(board, person) { @is_known(person) }
  }
}

// Everyone who is being approached counts as busy, and everyone who has said no as refused.
pub spec fn Survey.has_seen_jobs(self, state: State, board: Str) -> Bool {
  every id: Text {
    if state.jobs.row((board, id)) is some(job) { @has_seen(job) }
  }
}

pub spec fn Survey.has_seen(self, job: Job) -> Bool {
  match job.status {
    :offered | :claimed => @busy.has(job.contact)
    :refused => @refused.has(job.contact)
    else => true
  }
}

pub spec fn Survey.has_seen_favors(self, state: State, board: Str) -> Bool {
  every member: PersonId {
    if @favors_left.get(member) is some(left) and left > 0 {
      left <= state.favors_offered(board, member) - state.favors_used(board, member, month_of(@now))
    }
  }
}

fn tie_of(key: PairKey, contact: Contact) -> Tie {
  (_, from, to) = key
  Tie { from, to, warmth: contact.warmth }
}

pub fn fitting_ties(state: State, board: Str, search: Search) -> List<Tie> {
  var ties = List<Tie>()
  for row in state.contacts.all_with_key(it => it.company, (board, search.company)) {
    entry = row.value()
    if entry.fits(search) { ties.push(tie_of(row.key(), entry)) }
  }

  ties
}

// For a job that has been offered since the survey was made.
pub fn Survey.add_offer(edit self, job: Job) {
  claim @has_seen(job)
  claim every other: Job {
    if (old self).has_seen(other) { @has_seen(other) }
  }

  claim every person: PersonId {
    if (old self).is_known(person) { @is_known(person) }
  }

  if edit @favors_left.get(job.introducer) is some(left) { left -= 1 }
  @add_job(job)
}

fn Survey.add_job(edit self, job: Job) {
  claim @has_seen(job)
  claim every other: Job {
    if (old self).has_seen(other) { @has_seen(other) }
  }

  claim every person: PersonId {
    if (old self).is_known(person) { @is_known(person) }
  }

  if @now - job.offered_at < memory {
    @recent_jobs.increment(job.introducer)
    if job.status.was_approached() { @recent_jobs.increment(job.contact) }
  }

  age = @now - job.since
  match job.status {
    :offered | :claimed => @busy.add(job.contact)
    :passed => if age < memory { @tried.add((job.introducer, job.contact)) }
    :lapsed => if age < rest { @tried.add((job.introducer, job.contact)) }
    :silent => {
      if age < memory { @tried.add((job.introducer, job.contact)) }
      if age < rest { @busy.add(job.contact) }
    }
    :called_off => if age < rest { @busy.add(job.contact) }
    :agreed(_) => @starters.add(job.contact)
    :refused => @refused.add(job.contact)
  }
}

// This doesn't ask whether they have refused since. `allows` has no hop from someone who has.
pub fn Survey.may_start(self, person: PersonId) -> Bool { @starters.has(person) }

pub fn Survey.is_known(self, person: PersonId) -> Bool {
  @starters.has(person) or @former_advisers.has(person)
}

pub fn Survey.may_approach(self, person: PersonId) -> Bool {
  not @refused.has(person) and not @is_known(person)
}

pub fn Survey.is_busy(self, person: PersonId) -> Bool { @busy.has(person) }

pub fn Survey.allows(self, from: PersonId, to: PersonId, need: Need) -> Bool {
  favors_left = @favors_left.get(from) else return false
  if need is :ready and (favors_left <= 0 or @busy.has(to)) { return false }
  not @refused.has(from) and @may_approach(to) and not @tried.has((from, to))
}

pub fn Survey.hops(self, ties: [Tie], need: Need) -> List<Hop> {
  claim every hop in result { @allows(hop.from, hop.to, need) }

  ties.filter_map(tie => {
    if not @allows(tie.from, tie.to, need) { return none }
    jobs = (@recent_jobs.get(tie.from) else 0) + (@recent_jobs.get(tie.to) else 0)
    Hop { from: tie.from, to: tie.to, cost: u32(base_cost(tie.warmth) + cost_per_job * jobs) }
  })
}

pub fn Survey.reach(self, need: Need) -> Reach {
  claim every hop in result.links { @allows(hop.from, hop.to, need) }

  Reach(@favors_left.keys().filter(member => @may_start(member)), @hops(@links, need))
}

// The open ways onward from one member, whom the founder has yet to meet.
pub fn Survey.reach_from(self, member: PersonId) -> Reach {
  claim every hop in result.links { @allows(hop.from, hop.to, :open) }

  Reach([member], @hops(@links, :open))
}
