// Boards and entries as earlier releases saved them. upgrade.stet says how an upgrade goes.
part of state

// A board with this `review_at` is planned before the server takes requests.
pub const review_at_startup = Moment.epoch()

// ## Boards
// Every version has the same fields. A new one is only a way to have each saved board planned
// again, so its upgrade drops the old `review_at`. `_ =` tells the compiler that this is on
// purpose.

// A first-version board's targets were planned under another rule for what's reached.
data BoardV1 { title: Name, review_at: Moment }
pub BoardV1 is store.Row

// A second-version board's were planned when fewer company names matched.
data BoardV2 { title: Name, review_at: Moment }

pub BoardV2 is store.Row {
  version = 2
  fn upgrade(take old: BoardV1) -> BoardV2 {
    _ = old.review_at
    BoardV2 { title: old.title, review_at: review_at_startup }
  }
}

pub Board is store.Row {
  version = 3
  fn upgrade(take old: BoardV2) -> Board {
    _ = old.review_at
    Board { title: old.title, review_at: review_at_startup }
  }
}

// ## Contacts

// A first-version entry's company tells the Turkish forms of i apart.
data ContactV1 {
  warmth: Warmth,
  company: CompanyKey?,
  department: Department = :unknown,
  card: Private<Card>,
}

pub ContactV1 is store.Row

pub Contact is store.Row {
  version = 2
  fn upgrade(take old: ContactV1) -> Contact {
    Contact {
      warmth: old.warmth,
      company: old.company.map(people.with_one_i),
      department: old.department,
      card: old.card,
    }
  }
}
