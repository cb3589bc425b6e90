// Joining a board. Any member may invite someone, and hands them the code in their own way. The
// founder may also invite a supporter, to make him an adviser.
import codec
import error
import json { Json }
import sha256
import server/http { Created, Reply, Request, Response, SignedIn }
import server/jobs
import server/verbs { Verbs }
import ./access
import ./boards
import ./people { Email, Name, PersonId }
import ./planner
import ./state { Favors, Invitation, Seat, database }

const lifetime = 24h * 14

pub fn add_routes(edit router: http.Router<Text>) {
  router.write("POST /boards/:board/invitations", invite)
  router.write("DELETE /boards/:board/invitations/:id", revoke)
  router.write("POST /invitations/accept", accept)
  router.background(() => {
    jobs.when_due(
      database,
      state => state.invitations.times(it => it.expires),
      (state, _, key) => { state.invitations.remove(key) },
    )
  })
}

fn hash_of(code: Str) -> Text { codec.hex(sha256.sha256(code)) }

// `name` is what the founder calls an adviser. It isn't kept if anyone else invites.
data NewInvitation is Json { email: Email, name: Name? }
data InvitationView is Json { id: Text, code: Text, expires: Moment }

// The reply is the same whoever is invited, so that it can't show who is already on the board.
fn invite(caller: SignedIn<Text>, request: Request, board: Str, new: NewInvitation) -> Response {
  database.write(request, caller, (state, tx) => {
    member = access.writer(state, tx, board)
    invitee = people.person_id(board, new.email)
    (code, expires) = (codec.hex(Random.bytes(16)), tx.now + lifetime)
    state.invitations.put((board, member.person, invitee), Invitation {
      code_hash: hash_of(code),
      role: member.role_for_invitee(new.name),
      expires,
    })

    tx.mark_response_secret()
    Created(InvitationView { id: Text(invitee), code, expires }).respond()
  })
}

fn revoke(caller: SignedIn<Text>, request: Request, board: Str, id: Text) -> Response {
  database.write(request, caller, (state, tx) => {
    member = access.writer(state, tx, board)
    _ = error.found(state.invitations.get(member.key(PersonId(id))))
    state.invitations.remove(member.key(PersonId(id)))
    http.empty(204)
  })
}

data Acceptance is Json { code: Text, favors_per_month: Favors }

fn accept(caller: SignedIn<Text>, request: Request, acceptance: Acceptance) -> Response {
  database.write(request, caller, (state, tx) => {
    found = state.invitations.find(it => it.code_hash, hash_of(acceptance.code))
    (key, invitation) = error.found(found)
    if tx.now >= invitation.expires { fail error.not_found() }

    (board, _, invitee) = key
    seat = Seat {
      id: state.seats.get((board, invitee))?.id else tx.new_id(),
      account: tx.user_id,
      role: invitation.role,
      favors_per_month: acceptance.favors_per_month,
    }

    if access.is_kept_out(state, board, seat) {
      fail error.forbidden("Only the founder can invite you back.", code: "removed")
    }

    if not access.may_take_seat(state, (board, invitee), seat) {
      fail error.conflict("You're on this board already.", code: "already_member")
    }

    state.invitations.remove(key)
    state.removals.remove((board, tx.user_id))
    state.seats.put((board, invitee), seat)
    planner.settle(edit state, edit tx, board)
    Created(boards.view(state, access.writer(state, tx, board))).respond()
  })
}
