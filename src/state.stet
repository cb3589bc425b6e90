// The stored data. rules.stet has the rules that every change to it has to pass, and
// upgrade/state.stet has its earlier versions.
part promises, rules, proofs/promises, upgrade/state

import time
import server/private_rows { Private }
import server/saved_state { Tx }
import server/store { InMemory, Index, Table }
import ./job { Job, Status, month_of }
import ./people { Card, CompanyKey, Department, Name, PersonId, Position, Warmth }
import ./routing { Chain }

// Nearly every key begins with a board's id.
pub type State {
  pub boards: Table<Text, Board, InMemory, BoardIndexes> = Table(),
  pub seats: Table<(Text, PersonId), Seat, InMemory, SeatIndexes> = Table(),
  pub removals: Table<(Text, Text), Removal> = Table(),
  pub former_advisers: Table<(Text, PersonId), FormerAdviser> = Table(),
  pub invitations: Table<PairKey, Invitation, InMemory, InvitationIndexes> = Table(),
  pub contacts: Table<PairKey, Contact, InMemory, ContactIndexes> = Table(),
  pub jobs: Table<(Text, Text), Job, InMemory, JobIndexes> = Table(),
  pub targets: Table<(Text, Text), Target, InMemory, TargetIndexes> = Table(),
  pub sweeps: Table<Text, Sweep, InMemory, SweepIndexes> = Table(),
}

pub State is store.Tables

pub const database = saved_state.Database<State>.new()

// A board, a member, and someone whom that member knows.
pub type PairKey = (Text, PersonId, PersonId)

// ## Boards and seats

// A board is planned again at `review_at`, even if nothing has changed but the date.
pub data Board { title: Name, review_at: Moment }
pub data BoardIndexes { review: store.Due }

pub BoardIndexes is store.Indexes<Text, Board> {
  fn add_keys(edit self, _id: Text, board: Board) { @review.add(board.review_at) }
}

pub fn next_midnight(now: Moment) -> Moment { time.date(now).start_of_day() + 24h }

// An adviser was invited by the founder. A supporter was invited by someone else, so the founder
// may not know them, and their seat has no name for her to see.
pub type Role = founder(Name) | adviser(Name) | supporter

pub fn Role.title(self) -> Str {
  match self {
    :founder(_) => "founder"
    :adviser(_) => "adviser"
    :supporter => "supporter"
  }
}

pub type Favors = Int where 0 <= it <= 100

// A person's membership of a board. Others know it by `id`, which says nothing of who they are.
pub data Seat { id: Text, account: Text, role: Role, favors_per_month: Favors }
pub data SeatIndexes { account: Index<(Text, Text)> }

pub SeatIndexes is store.Indexes<(Text, PersonId), Seat> {
  fn add_keys(edit self, key: (Text, PersonId), seat: Seat) {
    @account.add_unique((seat.account, key.0))
  }
}

// The founder has removed this account from this board, and it hasn't come back by her invitation.
pub data Removal {}

// An adviser has had this address, and has gone. He may have come back since.
pub data FormerAdviser {}

pub fn State.former_advisers_of(self, board: Str) -> Set<PersonId> {
  claim every person: PersonId {
    result.has(person) == (@former_advisers.row((board, person)) is not none)
  }

  var advisers = Set<PersonId>()
  for row in @former_advisers.all().under(board) {
    invariant every person: PersonId {
      advisers.has(person)
        == (@former_advisers.row((board, person)) is not none
          and not _rest.rows_left().has((board, person)))
    }

    advisers.add(row.key().1)
  }

  advisers
}

// ## Invitations

pub data Invitation { code_hash: Text, role: Role, expires: Moment }
pub data InvitationIndexes { code_hash: Index<Text>, expires: store.Due }

pub InvitationIndexes is store.Indexes<PairKey, Invitation> {
  fn add_keys(edit self, _key: PairKey, invitation: Invitation) {
    @code_hash.add_unique(invitation.code_hash)
    @expires.add(invitation.expires)
  }
}

// ## Contacts

// Routes are planned without the card, which only the member who wrote it can read.
pub data Contact {
  warmth: Warmth,
  company: CompanyKey?,
  department: Department = :unknown,
  card: Private<Card>,
}

pub data ContactIndexes { person: Index<(Text, PersonId)>, company: Index<(Text, CompanyKey)> }

pub ContactIndexes is store.Indexes<PairKey, Contact> {
  fn add_keys(edit self, key: PairKey, contact: Contact) {
    (board, _, person) = key
    @person.add((board, person))
    if contact.company is some(company) { @company.add((board, company)) }
  }
}

pub fn Contact.position(self) -> Position? {
  Position { company: try @company, department: @department }
}

// Each position in which some member lists this person.
pub fn State.positions_of(self, board: Str, person: PersonId) -> List<Position> {
  claim every position: Position { result.has(position) == @lists_at(board, person, position) }

  var positions = Set<Position>()
  for row in @contacts.all_with_key(it => it.person, (board, person)) {
    invariant every position in positions { @lists_at(board, person, position) }
    invariant every member: PersonId {
      if @contacts.row((board, member, person)) is some(entry)
          and entry.position() is some(position) {
        positions.has(position) or _rest.rows_left().has((board, member, person))
      }
    }

    prove row.key() == (board, row.key().1, person)
    if row.read(contact => contact.position()) is some(position) { positions.add(position) }
  }

  positions.keys()
}

// ## Jobs
// They're also the board's memory: of who agreed, who refused, and how often each person was asked.

pub data JobIndexes {
  account: Index<(Text, Text)>,
  target: Index<(Text, CompanyKey)>,
  favors: Index<(Text, PersonId, time.Date)>,
  under_way: Index<Text>,  // a board's
  under_way_from: Index<(Text, PersonId)>,
  under_way_to: Index<(Text, PersonId)>,
  agreed: Index<(Text, PersonId)>,
  yeses: Index<Text>,  // a board's, in the order in which they were offered
  refused: Index<(Text, PersonId)>,
  refusals: Index<Text>,  // a board's
  deadline: store.Due,
}

pub JobIndexes is store.Indexes<(Text, Text), Job> {
  fn add_keys(edit self, key: (Text, Text), job: Job) {
    (board, _) = key
    @account.add((board, job.account))
    @target.add((board, people.company_key(job.target)))
    @favors.add((board, job.introducer, job.month()))
    @deadline.add(job.deadline())
    match job.status {
      :offered | :claimed => {
        @under_way.add(board)
        @under_way_from.add((board, job.introducer))
        @under_way_to.add((board, job.contact))
      }
      :agreed(_) => {
        @agreed.add((board, job.contact))
        @yeses.add(board)
      }
      :refused => {
        @refused.add((board, job.contact))
        @refusals.add(board)
      }
      :passed | :lapsed | :silent | :called_off => {}
    }
  }
}

// For an id that was stored, and not one from a request.
pub fn State.job(self, board: Str, id: Str) -> Job {
  claim identical(@jobs.row((board, id)), some(result))

  @jobs.get((board, id)) else panic("a stored id names a job")
}

pub fn State.add_job(edit self, board: Str, id: Str, job: Job) {
  claim every key: (Text, PersonId, time.Date) {
    added = if key.0 == board and key.1 == job.introducer and key.2 == job.month() { 1 } else { 0 }
    @favors_used(key.0, key.1, key.2) <= (old self).favors_used(key.0, key.1, key.2) + added
  } by {
    (earlier, later) =
      ((old self).jobs_in_month(key.0, key.1, key.2), @jobs_in_month(key.0, key.1, key.2))
    if later.has((board, id)) { no_more_rows(earlier, later, [(board, id)]) }
  }

  @jobs.insert((board, id), job)
}

pub fn State.update_job(edit self, board: Str, id: Str, job: Job) {
  proved require @jobs.row((board, id)) is some(earlier) and job.is_same_job(earlier)
  claim @uses_no_more_favors(old self, board) by { old_jobs_use_no_more_favors(old self, self) }
  claim if (old self).jobs.row((board, id)) is some(earlier) and job.comes_from(earlier) {
    @is_edit_of(old self, board)
  }

  @jobs.put((board, id), job)
}

// The keys of the board's jobs that are under way, oldest first.
pub fn State.keys_under_way(self, board: Str) -> List<(Text, Text)> {
  claim every key in result { key.0 == board }
  claim every id: Text {
    result.has((board, id)) == (@under_way(board, id) is not none)
  }

  @jobs.all_with_key(it => it.under_way, board).keys()
}

pub fn State.has_refused(self, board: Str, person: PersonId) -> Bool {
  claim result == @said_no(board, person)

  @jobs.count_by(it => it.refused, (board, person)) > 0
}

// A no takes back every yes that the person gave. Those rows aren't rewritten, so a job has to go
// through this before it's shown or moved on.
pub fn State.as_it_stands(self, board: Str, job: Job) -> Job {
  claim result.status == @shown_status(board, job)
  claim identical(result, Job { ..job, status: result.status, since: result.since })
  claim if result.status == job.status { result.since == job.since }

  if job.status is not :agreed(_) or not @has_refused(board, job.contact) { return job }
  refusals = @jobs.all_with_key(it => it.refused, (board, job.contact)).values()
  since = refusals.map(it => it.since).min() else panic("the person has refused")
  Job { ..job, status: :refused, since }
}

pub fn State.favors_asked(self, board: Str, member: PersonId, month: time.Date) -> Int {
  claim result == min(@favors_used(board, member, month), 1 << 50)

  @jobs.count_by(it => it.favors, (board, member, month))
}

// ## Targets

// What the founder wants of the company, for introducers to read.
pub type Ask = Text where 1 <= it.char_count() <= 1_000, "must be 1 to 1,000 characters"

pub data Target {
  company: Name,
  departments: List<Department> = [],
  ask: Ask? = none,
  // Someone who has since refused stays until the list next changes.
  set_aside: List<PersonId> = [],
  progress: Progress,
}

pub fn Target.company_key(self) -> CompanyKey { people.company_key(@company) }

// Whom a target is looking for, which is all that planning goes by. No departments means anyone.
pub data Search { company: CompanyKey, departments: List<Department>, set_aside: List<PersonId> }

pub fn Target.search(self) -> Search {
  // The promises go by this too, so it mustn't leave anything out.
  claim result.company == people.company_key(@company)
  claim result.departments == @departments and result.set_aside == @set_aside

  Search { company: @company_key(), departments: @departments, set_aside: @set_aside }
}

pub fn Search.wants(self, department: Department) -> Bool {
  @departments.is_empty() or @departments.has(department)
}

pub fn Contact.fits(self, search: Search) -> Bool {
  @company == search.company and search.wants(@department)
}

pub type Progress =
  | no_route
  | waiting  // Every route needs a favor or a person that isn't free yet.
  | board_full
  | pursued(Plan)
  | reached(Text)  // by the job with this id

// For a target that's new, or whose plan has broken, until the same change plans it. Planning
// starts afresh on any target that isn't pursued, so this needs no case of its own.
pub const unplanned = Progress.no_route

// `job` is the id of the job for the chain's first hop, which is under way.
pub data Plan { job: Text, chain: Chain }

pub data TargetIndexes { company: Index<(Text, CompanyKey)> }

pub TargetIndexes is store.Indexes<(Text, Text), Target> {
  fn add_keys(edit self, key: (Text, Text), target: Target) {
    // It isn't unique, since saved targets may become one company at an upgrade. A rule stops any
    // other repeat.
    @company.add((key.0, target.company_key()))
  }
}

// The id and row of the board's target for this company. Of several, it's the oldest.
pub fn State.target_for(self, board: Str, company: Name) -> (Text, Target)? {
  claim if result is some((id, target)) { identical(@targets.row((board, id)), some(target)) }

  rows = @targets.all_with_key(it => it.company, (board, people.company_key(company)))
  (key, target) = try rows.limit(1).to_list().first()
  prove key == (board, key.1)
  (key.1, target)
}

// Those who are set aside for the target, and haven't refused since.
pub fn State.still_set_aside(self, board: Str, target: Target) -> List<PersonId> {
  target.set_aside.filter(person => not @has_refused(board, person))
}

// Whether an older target is for the same company. Ids sort in the order in which they were made.
pub fn State.is_repeat(self, key: (Text, Text), target: Target) -> Bool {
  claim if result {
    any id: Text {
      id < key.1
        and @targets.row((key.0, id)) is some(older)
        and older.company_key() == target.company_key()
    }
  }

  keys = @targets.all_with_key(it => it.company, (key.0, target.company_key())).keys()
  prove every other in keys { other == (key.0, other.1) }
  keys.any(((_, id)) => id < key.1)
}

// ## Closed boards

// A closed board that still has rows to delete.
pub data Sweep { due: Moment }
pub data SweepIndexes { due: store.Due }

pub SweepIndexes is store.Indexes<Text, Sweep> {
  fn add_keys(edit self, _board: Text, sweep: Sweep) { @due.add(sweep.due) }
}
