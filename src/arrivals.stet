// Which targets have been reached, and by which yes. A yes counts until its contact refuses, for
// each target that any member's entry for them fits now, or did when it was reported, unless
// they're set aside for it.
import ./people { CompanyKey, PersonId, Position }
import ./state { Search, State }

// For the company of each target that's reached, the id of the first job whose yes counts for it.
pub type Arrivals = Map<CompanyKey, Text>

// A board has one target at most for each company.
type Searches = Map<CompanyKey, Search>

pub fn of(state: State, board: Str) -> Arrivals {
  claim are_right(result, state, board)

  (searches, refused) = (searches_of(state, board), refusers(state, board))
  var arrivals: Arrivals = Map()
  for row in state.jobs.all_with_key(it => it.yeses, board) {
    invariant every company: CompanyKey {
      if searches.get(company) is some(search) and arrivals.get(company) is some(id) {
        state.yes_counts_for(board, id, search)
      }
    }

    invariant every company: CompanyKey {
      every id: Text {
        if searches.get(company) is some(search) and state.yes_counts_for(board, id, search) {
          arrivals.has(company) or _rest.rows_left().has((board, id))
        }
      }
    }

    ((_, id), job) = (row.key(), row.value())
    if refused.has(job.contact) { continue }
    spec person = job.contact
    positions = job.positions_at_yes + state.positions_of(board, job.contact)
    prove every search: Search {
      state.yes_counts_for(board, id, search) == counts(search, person, positions)
    }

    add_yes(edit arrivals, searches, id, job.contact, positions)
  }

  arrivals
}

pub spec fn are_right(arrivals: Arrivals, state: State, board: Str) -> Bool {
  every id: Text {
    if state.targets.row((board, id)) is some(target) and target.search() returns search {
      is_right_about(arrivals, state, board, search)
    }
  }
}

pub spec fn is_right_about(arrivals: Arrivals, state: State, board: Str, search: Search) -> Bool {
  if arrivals.get(search.company) is some(id) { return state.yes_counts_for(board, id, search) }
  every id: Text { not state.yes_counts_for(board, id, search) }
}

spec fn is_by_company(searches: Searches) -> Bool {
  every company: CompanyKey {
    if searches.get(company) is some(search) { search.company == company }
  }
}

spec fn counts(search: Search, person: PersonId, positions: [Position]) -> Bool {
  not search.set_aside.has(person) and any position in positions { search.is_met_by(position) }
}

fn add_yes(
  edit arrivals: Arrivals,
  searches: Searches,
  id: Str,
  person: PersonId,
  positions: [Position],
) {
  proved require is_by_company(searches)
  claim every company: CompanyKey {
    if searches.get(company) is some(search)
        and counts(search, person, positions)
        and not (old arrivals).has(company) {
      arrivals.get(company) == id
    } else {
      arrivals.get(company) == (old arrivals).get(company)
    }
  }

  for position in positions {
    search = searches.get(position.company) else continue
    if arrivals.has(position.company) { continue }
    if search.wants(position.department) and not search.set_aside.has(person) {
      arrivals[position.company] = id
    }
  }
}

fn searches_of(state: State, board: Str) -> Searches {
  claim is_by_company(result)
  claim every id: Text {
    if state.targets.row((board, id)) is some(target) and target.search() returns search {
      identical(result.get(search.company), some(search))
    }
  }

  var searches: Searches = Map()
  targets = state.targets.all().under(board).to_list()
  for done, (_, target) in targets {
    // The proof is found without this, but only by a long search.
    invariant every i in 0..done {
      if targets[i].1.search() returns found { identical(searches.get(found.company), some(found)) }
    }

    search = target.search()
    if searches.has(search.company) { panic("a company has one target") }
    searches[search.company] = search
  }

  searches
}

fn refusers(state: State, board: Str) -> Set<PersonId> {
  claim every person: PersonId { result.has(person) == state.said_no(board, person) }

  refusals = state.jobs.all_with_key(it => it.refusals, board).to_list()
  prove every (key, job) in refusals { key == (board, key.1) and state.said_no(board, job.contact) }
  contacts = refusals.map(((_, job)) => job.contact)
  prove every i in 0..contacts.size { state.said_no(board, contacts[i]) }
  prove every id: Text {
    if state.jobs.row((board, id)) is some(job) and job.status is :refused {
      contacts.has(job.contact)
    }
  }

  Set.of(contacts)
}
