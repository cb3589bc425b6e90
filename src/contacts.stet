// The routes for each member's own list of the people whom they could approach.
import error
import json { Json }
import server/http { Request, Response, SignedIn }
import server/private_rows { Private }
import server/verbs { Verbs }
import ./access { Member }
import ./pages { Page, Wanted }
import ./people { Card, Department, Email, Name, PersonId, Warmth }
import ./planner
import ./state { Contact, database }

pub fn add_routes(edit router: http.Router<Text>) {
  router.read("GET /boards/:board/contacts", list)
  router.write("POST /boards/:board/contacts", save)
  router.write("DELETE /boards/:board/contacts/:id", delete)
}

pub data ContactView is Json {
  id: Text,
  name: Text,
  email: Text,
  company: Text?,
  department: Department,
  warmth: Warmth,
}

pub fn view(member: Member, id: PersonId, contact: Contact) -> ContactView {
  Card { name, email, company } = member.read_card(contact)
  ContactView {
    id: Text(id),
    name,
    email,
    company,
    department: contact.department,
    warmth: contact.warmth,
  }
}

fn list(caller: SignedIn<Text>, request: Request, board: Str, wanted: Wanted) -> Page<ContactView> {
  database.read(request, state => {
    member = access.viewer(state, caller, board)
    rows = state.contacts.all().under((board, member.person))
    pages.of(
      rows.page(wanted.from, wanted.limit, ((_, _, id), contact) => view(member, id, contact))
    )
  })
}

data Entry is Json {
  name: Name,
  email: Email,
  company: Name?,
  department: Department = :unknown,
  warmth: Warmth,
}

// Adds a contact, or replaces the member's entry for the same address.
fn save(caller: SignedIn<Text>, request: Request, board: Str, entry: Entry) -> Response {
  database.write(request, caller, (state, tx) => {
    member = access.writer(state, tx, board)
    id = people.person_id(board, entry.email)
    if id == member.person { fail error.bad_request("You can't be your own contact.") }

    contact = Contact {
      warmth: entry.warmth,
      company: entry.company.map(people.company_key),
      department: entry.department,
      card: Private(tx.user_id, Card {
        name: entry.name,
        email: entry.email,
        company: entry.company,
      }),
    }

    is_new = not state.contacts.has(member.key(id))
    state.contacts.put(member.key(id), contact)
    planner.settle(edit state, edit tx, board)
    http.json_of(if is_new { 201 } else { 200 }, view(member, id, contact))
  })
}

fn delete(caller: SignedIn<Text>, request: Request, board: Str, id: Text) -> Response {
  database.write(request, caller, (state, tx) => {
    key = access.writer(state, tx, board).key(PersonId(id))
    if not state.contacts.has(key) { fail error.not_found() }
    state.contacts.remove(key)
    planner.settle(edit state, edit tx, board)
    http.empty(204)
  })
}
