// Which companies have been reached, and by which yes. A yes counts until its contact refuses, for
// each company where any member lists them now, or did when it was reported.
import ./people { CompanyKey }
import ./state { State }

// For each company that's reached, the id of the first job whose yes counts for it.
pub type Arrivals = Map<CompanyKey, Text>

pub fn of(state: State, board: Str) -> Arrivals {
  refusals = state.jobs.all_by(it => it.refused).under(board)
  refused = Set.of(refusals.map(row => row.value().contact))

  var arrivals: Arrivals = Map()
  for row in state.jobs.all_with_key(it => it.yeses, board) {
    ((_, id), job) = (row.key(), row.value())
    if refused.has(job.contact) { continue }
    for company in job.companies_at_yes + state.companies_of(board, job.contact) {
      if not arrivals.has(company) { arrivals[company] = id }
    }
  }

  arrivals
}
