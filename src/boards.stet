// The routes for starting a board.
import json { Json }
import server/http { Created, Reply, Request, Response, SignedIn }
import server/verbs { Verbs }
import ./state { Board, Name, database }

pub fn add_routes(edit router: http.Router<Text>) { router.write("POST /boards", create) }

data NewBoard is Json { title: Name }
data BoardView is Json { id: Text, title: Text }

fn create(caller: SignedIn<Text>, request: Request, new: NewBoard) -> Response {
  database.write(request, caller, (state, tx) => {
    id = tx.new_id()
    state.boards.insert(id, Board { title: new.title })
    Created(BoardView { id, title: new.title }).respond()
  })
}
