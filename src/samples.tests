// Helpers for the tests that work on a plain State. There's one board, and a person's name is also
// their id and their account.
import server/private_rows { Private }
import ./job { Job, Status }
import ./people { Card, Name, PersonId, Warmth }
import ./state { Contact, Favors, Role, Seat, State, Target, unplanned }

pub const board = "board"

pub fn seat(edit state: State, name: Str, role: Role, favors: Favors = 5) {
  row = Seat { id: name, account: name, role, favors_per_month: favors }
  state.seats.put((board, PersonId(name)), row)
}

pub fn know(
  edit state: State,
  member: Str,
  name: Name,
  at: Name = "Elsewhere",
  warmth: Warmth = :warm,
) {
  card = Private(member, Card { name, email: "{name}@example.test", company: at })
  contact = Contact { warmth, company: people.company_key(at), card }
  state.contacts.put((board, PersonId(member), PersonId(name)), contact)
}

// The target's id is its company, unless it's given. The one whose id sorts first is the oldest.
pub fn aim_at(edit state: State, company: Name, id: Str? = none) {
  state.targets.put((board, id else company), Target { company, progress: unplanned })
}

// Saves a job, or replaces the one between the same two people.
pub fn put_job(edit state: State, from: Str, to: Str, status: Status, at: Moment = Moment.epoch()) {
  state.jobs.put((board, "{from} {to}"), Job {
    introducer: PersonId(from),
    account: from,
    contact: PersonId(to),
    target: "Initech",
    offered_at: at,
    status,
    since: at,
  })
}
