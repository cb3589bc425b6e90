// The founder's list of members, and the ways for one of them to go.
import error
import server/http { Request, Response, SignedIn }
import server/saved_state { Tx }
import server/verbs { Verbs }
import ./access
import ./founder_views { Members, members_of }
import ./people { PersonId }
import ./planner
import ./state { FormerAdviser, Removal, State, database }

pub fn add_routes(edit router: http.Router<Text>) {
  router.read("GET /boards/:board/members", list)
  router.write("DELETE /boards/:board/members/:id", remove)
  router.write("DELETE /boards/:board/seat", leave)
}

fn list(caller: SignedIn<Text>, request: Request, board: Str) -> Members {
  database.read(request, state => {
    access.viewer(state, caller, board).must_be_founder()
    members_of(state, board)
  })
}

fn remove(caller: SignedIn<Text>, request: Request, board: Str, id: Str) -> Response {
  database.write(request, caller, (state, tx) => {
    access.writer(state, tx, board).must_be_founder()
    seats = state.seats.all().under(board).to_list()
    ((_, person), seat) = seats.first_where(((_, it)) => it.id == id) else fail error.not_found()
    state.removals.put((board, seat.account), Removal {})
    unseat(edit state, edit tx, board, person)
    http.empty(204)
  })
}

fn leave(caller: SignedIn<Text>, request: Request, board: Str) -> Response {
  database.write(request, caller, (state, tx) => {
    unseat(edit state, edit tx, board, access.writer(state, tx, board).person)
    http.empty(204)
  })
}

// Their jobs stay, so the answers that they brought still hold, and coming back under the same
// address gives them no fresh favors.
pub fn unseat(edit state: State, edit tx: Tx, board: Str, person: PersonId) {
  seat = state.seats.get((board, person)) else panic("only a member goes")
  match seat.role {
    :founder(_) => fail error.conflict("A board can't lose its founder.", code: "is_founder")
    :adviser(_) => state.former_advisers.put((board, person), FormerAdviser {})
    :supporter => {}
  }

  state.seats.remove((board, person))
  _ = state.contacts.remove_range(:under((board, person)))

  // An invitation from them or for them would be a way back in.
  for key in state.invitations.all().under(board).keys() {
    (_, inviter, invitee) = key
    if inviter == person or invitee == person { state.invitations.remove(key) }
  }

  prove state.is_edit_of(old state, board)
  planner.settle(edit state, edit tx, board)
}
