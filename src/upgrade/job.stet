// Jobs as earlier releases saved them. upgrade.stet says how an upgrade goes.
part of job

// A first-version job counts for one company at most, which was fixed when it was offered.
data JobV1 {
  introducer: PersonId,
  account: Text,
  contact: PersonId,
  company: CompanyKey?,
  target: Name,
  offered_at: Moment,
  status: Status,
  since: Moment,
}

pub JobV1 is store.Row

// A second-version yes has only the companies, since entries had no departments.
data JobV2 {
  introducer: PersonId,
  account: Text,
  contact: PersonId,
  target: Name,
  offered_at: Moment,
  status: Status,
  since: Moment,
  companies_at_yes: List<CompanyKey> = [],
}

pub JobV2 is store.Row {
  version = 2
  fn upgrade(take old: JobV1) -> JobV2 {
    JobV2 {
      introducer: old.introducer,
      account: old.account,
      contact: old.contact,
      target: old.target,
      offered_at: old.offered_at,
      status: old.status,
      since: old.since,
      companies_at_yes: if old.status is :agreed(_) and old.company is some(company) {
        [company]
      } else {
        []
      },
    }
  }
}

// A third-version yes's companies tell the Turkish forms of i apart.
data JobV3 {
  introducer: PersonId,
  account: Text,
  contact: PersonId,
  target: Name,
  offered_at: Moment,
  status: Status,
  since: Moment,
  positions_at_yes: List<Position> = [],
}

pub JobV3 is store.Row {
  version = 3
  fn upgrade(take old: JobV2) -> JobV3 {
    JobV3 {
      introducer: old.introducer,
      account: old.account,
      contact: old.contact,
      target: old.target,
      offered_at: old.offered_at,
      status: old.status,
      since: old.since,
      positions_at_yes: old.companies_at_yes.map(company => Position {
        company,
        department: :unknown,
      }),
    }
  }
}

pub Job is store.Row {
  version = 4
  fn upgrade(take old: JobV3) -> Job {
    Job {
      introducer: old.introducer,
      account: old.account,
      contact: old.contact,
      target: old.target,
      offered_at: old.offered_at,
      status: old.status,
      since: old.since,
      positions_at_yes: old.positions_at_yes.map(position => Position {
        ..position,
        company: people.with_one_i(position.company),
      }),
    }
  }
}
