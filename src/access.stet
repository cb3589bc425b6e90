// Who may do what. Handlers don't test the caller themselves.
import error
import server/http
import server/saved_state { Tx }
import ./people { Name, PersonId }
import ./state { PairKey, Role, Seat, State }

// A caller who has a seat on `board`.
pub check Member {
  pub readonly board: Text,
  pub readonly person: PersonId,
  pub readonly seat: Seat,
}

pub fn viewer(state: State, caller: http.SignedIn<Text>, board: Str) -> Member {
  admit(state, caller.id, board)
}

// Inside a change, this takes the place of `viewer`, so that proofs know whom the change is for.
pub fn writer(state: State, tx: Tx, board: Str) -> Member { admit(state, tx.user_id, board) }

// Someone else's board gets 404, as if it didn't exist.
fn admit(state: State, account: Str, board: Str) -> Member {
  ((_, person), seat) = error.found(state.seats.find(it => it.account, (account, board)))
  Member { board, person, seat }
}

// The key of the member's own row about `other`.
pub fn Member.key(self, other: PersonId) -> PairKey { (@board, @person, other) }

pub fn Member.role_for_invitee(self, name: Name?) -> Role {
  if @seat.role is not :founder(_) { return :supporter }
  :adviser(error.check_field("name", name, "is needed"))
}
