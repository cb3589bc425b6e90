// Which companies have been reached, and by which yes. A yes counts until its contact refuses, for
// each company where any member lists them now, or did when it was reported.
import ./people { CompanyKey, PersonId }
import ./state { State }

// For each company that's reached, the id of the first job whose yes counts for it.
pub type Arrivals = Map<CompanyKey, Text>

pub fn of(state: State, board: Str) -> Arrivals {
  claim are_right(result, state, board)

  refused = refusers(state, board)
  var arrivals: Arrivals = Map()
  for row in state.jobs.all_with_key(it => it.yeses, board) {
    invariant every company: CompanyKey {
      if arrivals.get(company) is some(id) { state.yes_counts_for(board, id, company) }
    }

    invariant every company: CompanyKey {
      every id: Text {
        if state.yes_counts_for(board, id, company) {
          arrivals.has(company) or _rest.rows_left().has((board, id))
        }
      }
    }

    ((_, id), job) = (row.key(), row.value())
    if refused.has(job.contact) { continue }
    positions = job.positions_at_yes + state.positions_of(board, job.contact)
    add_yes(edit arrivals, id, positions.map(it => it.company))
  }

  arrivals
}

pub spec fn are_right(arrivals: Arrivals, state: State, board: Str) -> Bool {
  every company: CompanyKey {
    if arrivals.get(company) is some(id) {
      state.yes_counts_for(board, id, company)
    } else {
      every id: Text { not state.yes_counts_for(board, id, company) }
    }
  }
}

fn add_yes(edit arrivals: Arrivals, id: Str, companies: [CompanyKey]) {
  claim every company: CompanyKey {
    if companies.has(company) and not (old arrivals).has(company) {
      arrivals.get(company) == id
    } else {
      arrivals.get(company) == (old arrivals).get(company)
    }
  }

  for company in companies {
    if not arrivals.has(company) { arrivals[company] = id }
  }
}

fn refusers(state: State, board: Str) -> Set<PersonId> {
  claim every person: PersonId { result.has(person) == state.said_no(board, person) }

  refusals = state.jobs.all_with_key(it => it.refusals, board).to_list()
  prove every (key, job) in refusals { key == (board, key.1) and state.said_no(board, job.contact) }
  Set.of(refusals.map(((_, job)) => job.contact))
}
