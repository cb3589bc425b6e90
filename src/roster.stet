// The founder's list of members, and the ways for one of them to go.
import error
import json { Json }
import server/http { Request, Response, SignedIn }
import server/saved_state { Tx }
import server/verbs { Verbs }
import ./access
import ./people { PersonId }
import ./planner
import ./state { State, database }

pub fn add_routes(edit router: http.Router<Text>) {
  router.read("GET /boards/:board/members", list)
  router.write("DELETE /boards/:board/members/:id", remove)
  router.write("DELETE /boards/:board/seat", leave)
}

// It leaves out the favors that a member has used, which would show who has each job.
data MemberView is Json { id: Text, role: Text, name: Text?, favors_per_month: Int }
data Members is Json { members: List<MemberView> }

fn list(caller: SignedIn<Text>, request: Request, board: Str) -> Members {
  database.read(request, state => {
    access.viewer(state, caller, board).must_be_founder()
    members = state.seats.all().under(board).to_list().map((((_, person), seat)) => MemberView {
      id: seat.id,
      role: seat.role.title(),
      name: state.name_for_founder(board, person),
      favors_per_month: seat.favors_per_month,
    })

    // The table's own order comes from their addresses, so it would help to guess those.
    Members { members: members.sorted_by(member => member.id[..]) }
  })
}

fn remove(caller: SignedIn<Text>, request: Request, board: Str, id: Str) -> Response {
  database.write(request, caller, (state, tx) => {
    access.writer(state, tx, board).must_be_founder()
    seats = state.seats.all().under(board).to_list()
    ((_, person), _) = seats.first_where(((_, seat)) => seat.id == id) else fail error.not_found()
    unseat(edit state, edit tx, board, person)
    http.empty(204)
  })
}

fn leave(caller: SignedIn<Text>, request: Request, board: Str) -> Response {
  database.write(request, caller, (state, tx) => {
    unseat(edit state, edit tx, board, access.writer(state, tx, board).person)
    http.empty(204)
  })
}

// Their jobs stay, so the answers that they brought still hold, and coming back gives them no fresh
// favors.
pub fn unseat(edit state: State, edit tx: Tx, board: Str, person: PersonId) {
  if state.seats.get((board, person))?.role is some(:founder(_)) {
    fail error.conflict("A board can't lose its founder.", code: "is_founder")
  }

  state.seats.remove((board, person))
  _ = state.contacts.remove_range(:under((board, person)))

  // An invitation from them or for them would be a way back in.
  for key in state.invitations.all().under(board).keys() {
    (_, inviter, invitee) = key
    if inviter == person or invitee == person { state.invitations.remove(key) }
  }

  prove state.is_edit_of(old state, board)
  planner.settle(edit state, edit tx, board)
}
