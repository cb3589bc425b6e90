// What the planner needs to know about a board at one moment: which hops may be used, and what each
// costs. A hop is *open* if it's worth waiting for, and *ready* if it could be offered right now.
import ./job { Job, month_of }
import ./people { PersonId, Warmth }
import ./routing { Hop, Reach }
import ./state { Contact, PairKey, Search, State }

// How long a job counts against troubling the same person again.
const memory = 24h * 90

// How long someone is left in peace after they haven't answered.
const rest = 24h * 14

// What each recent job of the person at either end adds to a hop's cost.
const cost_per_job = 2

table base_cost(warmth: Warmth) -> Int {
  :close => 4
  :warm  => 7
  :cool  => 12
}

// An entry in a member's contact list.
pub data Tie { from: PersonId, to: PersonId, warmth: Warmth }

pub type Need = open | ready

pub type Survey {
  pub readonly now: Moment,
  favors_left: Map<PersonId, Int> = Map(),  // of each member who offers any
  recent_jobs: Map<PersonId, Int> = Map(),  // as an introducer or as a contact
  known: Set<PersonId> = Set(),             // to the founder
  advisers: Set<PersonId>,                  // including those who have gone
  refused: Set<PersonId> = Set(),
  busy: Set<PersonId> = Set(),               // being approached, or resting
  tried: Set<(PersonId, PersonId)> = Set(),  // hops that lately came to nothing
  links: List<Tie> = [],                     // the ties to members whom the founder doesn't know
}

pub fn Survey.new(state: State, board: Str, now: Moment) -> Survey {
  claim result.has_seen_people(state, board)
  claim result.now == now, result.has_seen_favors(state, board)

  var survey = Survey { now, advisers: state.all_advisers(board) }
  seats = state.seats.all().under(board).to_list()
  for ((_, member), seat) in seats {
    invariant survey.has_seen_favors(state, board)

    if seat.favors_per_month > 0 {
      survey.favors_left[member] =
        seat.favors_per_month - state.favors_asked(board, member, month_of(now))
    }

    if seat.role is not :supporter { survey.known.add(member) }
  }

  for row in state.jobs.all().under(board) {
    invariant every id: Text {
      if state.jobs.row((board, id)) is some(job) {
        _rest.rows_left().has((board, id)) or survey.has_seen(job)
      }
    }

    survey.add_job(row.value())
  }

  for ((_, member), _) in seats {
    if survey.known.has(member) { continue }
    for row in state.contacts.all_with_key(it => it.person, (board, member)) {
      survey.links.push(tie_of(row.key(), row.value()))
    }
  }

  survey
}

pub spec fn Survey.is_up_to_date(self, state: State, board: Str) -> Bool {
  @has_seen_people(state, board) and @has_seen_favors(state, board)
}

pub spec fn Survey.has_seen_people(self, state: State, board: Str) -> Bool {
  @has_seen_jobs(state, board)
    and every person: PersonId { @advisers.has(person) == state.has_advised(board, person) }
}

spec fn Survey.has_seen_jobs(self, state: State, board: Str) -> Bool {
  every id: Text {
    if state.jobs.row((board, id)) is some(job) { @has_seen(job) }
  }
}

pub spec fn Survey.has_seen(self, job: Job) -> Bool {
  match job.status {
    :offered | :claimed => @busy.has(job.contact)
    :refused => @refused.has(job.contact)
    else => true
  }
}

pub spec fn Survey.has_seen_favors(self, state: State, board: Str) -> Bool {
  every member: PersonId {
    if @favors_left.get(member) is some(left) and left > 0 {
      left <= state.favors_offered(board, member) - state.favors_used(board, member, month_of(@now))
    }
  }
}

fn tie_of(key: PairKey, contact: Contact) -> Tie {
  (_, from, to) = key
  Tie { from, to, warmth: contact.warmth }
}

pub fn fitting_ties(state: State, board: Str, search: Search) -> List<Tie> {
  var ties = List<Tie>()
  for row in state.contacts.all_with_key(it => it.company, (board, search.company)) {
    entry = row.value()
    if entry.fits(search) { ties.push(tie_of(row.key(), entry)) }
  }

  ties
}

// For a job that has been offered since the survey was made.
pub fn Survey.add_offer(edit self, job: Job) {
  claim @has_seen(job)
  claim every other: Job {
    if (old self).has_seen(other) { @has_seen(other) }
  }

  if edit @favors_left.get(job.introducer) is some(left) { left -= 1 }
  @add_job(job)
}

fn Survey.add_job(edit self, job: Job) {
  claim @has_seen(job)
  claim every other: Job {
    if (old self).has_seen(other) { @has_seen(other) }
  }

  if @now - job.offered_at < memory {
    @recent_jobs.increment(job.introducer)
    if job.status.was_approached() { @recent_jobs.increment(job.contact) }
  }

  age = @now - job.since
  match job.status {
    :offered | :claimed => @busy.add(job.contact)
    :passed => if age < memory { @tried.add((job.introducer, job.contact)) }
    :lapsed => if age < rest { @tried.add((job.introducer, job.contact)) }
    :silent => {
      if age < memory { @tried.add((job.introducer, job.contact)) }
      if age < rest { @busy.add(job.contact) }
    }
    :called_off => if age < rest { @busy.add(job.contact) }
    :agreed(_) => @known.add(job.contact)
    :refused => @refused.add(job.contact)
  }
}

// Nobody is approached after saying no, or introduced to a founder who has met them already.
pub fn Survey.may_approach(self, person: PersonId) -> Bool {
  not @refused.has(person) and not @known.has(person) and not @advisers.has(person)
}

pub fn Survey.is_known(self, person: PersonId) -> Bool { @known.has(person) }

pub fn Survey.is_busy(self, person: PersonId) -> Bool { @busy.has(person) }

pub fn Survey.allows(self, from: PersonId, to: PersonId, need: Need) -> Bool {
  favors_left = @favors_left.get(from) else return false
  if need is :ready and (favors_left <= 0 or @busy.has(to)) { return false }
  not @refused.has(from) and @may_approach(to) and not @tried.has((from, to))
}

pub fn Survey.hops(self, ties: [Tie], need: Need) -> List<Hop> {
  claim every hop in result { @allows(hop.from, hop.to, need) }

  ties.filter_map(tie => {
    if not @allows(tie.from, tie.to, need) { return none }
    jobs = (@recent_jobs.get(tie.from) else 0) + (@recent_jobs.get(tie.to) else 0)
    Hop { from: tie.from, to: tie.to, cost: u32(base_cost(tie.warmth) + cost_per_job * jobs) }
  })
}

pub fn Survey.reach(self, need: Need) -> Reach {
  claim every hop in result.links { @allows(hop.from, hop.to, need) }

  Reach(@favors_left.keys().filter(member => @known.has(member)), @hops(@links, need))
}

// The open ways onward from one member, whom the founder has yet to meet.
pub fn Survey.reach_from(self, member: PersonId) -> Reach {
  claim every hop in result.links { @allows(hop.from, hop.to, :open) }

  Reach([member], @hops(@links, :open))
}
