// Proves that what the founder reads doesn't come from anyone's contact list or invitations.
// Nothing calls this code.
import error
import ./founder_views { Members, Step, Targets, members_of, steps_of, targets_of }
import ./pages { Page, Wanted }
import ./state { State }

// The routes that only the founder may read. Add a case for each new one.
pub type Get = members | targets | steps(target: Text, wanted: Wanted)

type Outcome = members(Members) | targets(Targets) | steps(Page<Step>) | rejected(error.Error)

fn outcome_of(state: State, board: Str, get: Get) -> Outcome {
  match get {
    :members => :members(members_of(state, board))
    :targets => :targets(targets_of(state, board))
    :steps(id, wanted) => :steps(steps_of(state, board, id, wanted) catch e { return :rejected(e) })
  }
}

// Swapping all the lists and invitations for any others changes no reply, and no rejection. This
// doesn't plan the board again, so it leaves out what she can infer from a target's progress.
pub fn lists_change_no_reply(
  edit state: State,
  other: State,
  board: Str,
  get: Get,
) -> ProofOnly<Bool> fails nothing {
  claim result

  before = outcome_of(state, board, get)
  state.contacts = copy other.contacts
  state.invitations = copy other.invitations
  after = outcome_of(state, board, get)
  proof_only(identical(before, after))
}
