// Who may do what. Handlers don't test the caller themselves.
import error
import server/http
import server/private_rows { Reader }
import server/saved_state { Tx }
import ./job { Job }
import ./people { Card, Name, PersonId }
import ./state { Contact, PairKey, Role, Seat, State }

// A caller who has a seat on `board`.
pub check Member {
  pub readonly board: Text,
  pub readonly person: PersonId,
  pub readonly seat: Seat,
  reader: Reader,
}

pub fn viewer(state: State, caller: http.SignedIn<Text>, board: Str) -> Member {
  claim if succeeds { result.reader.owner == caller.id }

  admit(state, private_rows.read_as(caller.id), board)
}

// Inside a change, this takes the place of `viewer`, so that proofs know whom the change is for.
pub fn writer(state: State, tx: Tx, board: Str) -> Member {
  claim if succeeds { result.reader.owner == tx.user_id }
  claim if succeeds {
    result.board == board
      and result.seat.account == tx.user_id
      and identical(state.seats.row((board, result.person)), some(result.seat))
  }

  admit(state, private_rows.read_as(tx.user_id), board)
}

// Someone else's board gets 404, as if it didn't exist.
fn admit(state: State, take reader: Reader, board: Str) -> Member {
  ((_, person), seat) = error.found(state.seats.find(it => it.account, (reader.owner, board)))
  Member { board, person, seat, reader }
}

// The key of the member's own row about `other`.
pub fn Member.key(self, other: PersonId) -> PairKey { (@board, @person, other) }

pub fn Member.role_for_invitee(self, name: Name?) -> Role {
  if @seat.role is not :founder(_) { return :supporter }
  :adviser(error.check_field("name", name, "is needed"))
}

// Whether `seat` is closed to its account, which the founder has removed. Only her own invitations
// make advisers.
pub fn is_kept_out(state: State, board: Str, seat: Seat) -> Bool {
  state.removals.has((board, seat.account)) and seat.role is not :adviser(_)
}

// Whether an invitation may give the caller `seat`, which is made out to their account. Nobody gets
// a second seat or someone else's, but a supporter's own may become an adviser's.
pub fn may_take_seat(state: State, key: (Text, PersonId), seat: Seat) -> Bool {
  held = state.seats.get(key) else return not state.seats.has_conflict(key, seat)
  held.account == seat.account and held.role is :supporter and seat.role is :adviser(_)
}

// `contact` has to be from the member's own list.
pub fn Member.read_card(self, contact: Contact) -> Card {
  claim contact.card.owner == @reader.owner

  contact.card.read(@reader) else panic("a member's list has only their own cards")
}

pub fn Member.must_be_founder(self) {
  claim succeeds == (@seat.role is :founder(_))

  if @seat.role is not :founder(_) {
    fail error.forbidden("Only the founder can do that.", code: "not_founder")
  }
}

// Someone else's job gets 404. It goes by account, since a seat that's given up may be taken again.
pub fn Member.own_job(self, state: State, id: Str) -> Job {
  claim if succeeds { result.account == @reader.owner }

  job = error.found(state.jobs.get((@board, id)))
  if job.account != @reader.owner { fail error.not_found() }
  job
}

// An account that has come back under another address still has its old jobs, but not their seat.
pub fn Member.has_seat_of(self, job: Job) -> Bool { job.introducer == @person }

// The founder may act on a job only while it shows a yes. Any other gets the same 404 as an id
// that's made up.
pub fn standing_yes(state: State, board: Str, id: Str) -> Job {
  claim succeeds == (state.jobs.row((board, id)) is some(job) and state.is_standing_yes(board, job))
  claim if succeeds { identical(state.jobs.row((board, id)), some(result)) }

  job = state.jobs.get((board, id)) else fail error.not_found()
  if state.as_it_stands(board, job).status is not :agreed(_) { fail error.not_found() }
  job
}
