// The routes for starting a board, and for a member's own seat on one.
import json { Json }
import server/http { Created, Reply, Request, Response, SignedIn }
import server/verbs { Verbs }
import ./access { Member }
import ./people { Email, Name }
import ./planner
import ./state { Board, Favors, Seat, State, database, next_midnight }

pub fn add_routes(edit router: http.Router<Text>) {
  router.write("POST /boards", create)
  router.read("GET /boards", list)
  router.read("GET /boards/:board", show)
  router.write("PUT /boards/:board/favors", set_favors)
}

// A board, as it looks from the caller's seat.
pub data BoardView is Json { id: Text, title: Text, role: Text, favors_per_month: Int }

pub fn view(state: State, member: Member) -> BoardView {
  board = state.boards.get(member.board) else panic("a seat's board exists")
  BoardView {
    id: member.board,
    title: board.title,
    role: member.seat.role.title(),
    favors_per_month: member.seat.favors_per_month,
  }
}

// `name` and `email` are the founder's own.
data NewBoard is Json { title: Name, name: Name, email: Email, favors_per_month: Favors = 0 }

fn create(caller: SignedIn<Text>, request: Request, new: NewBoard) -> Response {
  database.write(request, caller, (state, tx) => {
    board = tx.new_id()
    state.boards.insert(board, Board { title: new.title, review_at: next_midnight(tx.now) })
    state.seats.insert((board, people.person_id(board, new.email)), Seat {
      id: tx.new_id(),
      account: tx.user_id,
      role: :founder(new.name),
      favors_per_month: new.favors_per_month,
    })

    Created(view(state, access.writer(state, tx, board))).respond()
  })
}

data Boards is Json { boards: List<BoardView> }

fn list(caller: SignedIn<Text>, request: Request) -> Boards {
  database.read(request, state => {
    seats = state.seats.all_by(it => it.account).under(caller.id).keys()
    Boards { boards: seats.map(((board, _)) => view(state, access.viewer(state, caller, board))) }
  })
}

fn show(caller: SignedIn<Text>, request: Request, board: Str) -> BoardView {
  database.read(request, state => view(state, access.viewer(state, caller, board)))
}

data Offer is Json { favors_per_month: Favors }

fn set_favors(caller: SignedIn<Text>, request: Request, board: Str, offer: Offer) -> Response {
  database.write(request, caller, (state, tx) => {
    member = access.writer(state, tx, board)
    seat = Seat { ..member.seat, favors_per_month: offer.favors_per_month }
    state.seats.put((board, member.person), seat)
    planner.settle(edit state, edit tx, board)
    http.json_of(200, view(state, access.writer(state, tx, board)))
  })
}
