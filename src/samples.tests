// Helpers for the tests that work on a plain State. There's one board, and a person's name is also
// their id and their account.
import ./people { PersonId }
import ./state { Favors, Role, Seat, State }

pub const board = "board"

pub fn seat(edit state: State, name: Str, role: Role, favors: Favors = 5) {
  row = Seat { id: name, account: name, role, favors_per_month: favors }
  state.seats.put((board, PersonId(name)), row)
}
