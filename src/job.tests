test "an offer has to be claimed before it has an answer" {
  expect Status.offered.after(each(:give_up, :agree("Pat"), :refuse)) is none
}

test "a late yes counts" {
  expect each(Status.silent, Status.called_off).after(:agree("Pat")) == :agreed("Pat")
}

test "an offer can't be claimed once its deadline has come" (sample: Job) {
  offer = Job { ..sample, status: :offered, since: Moment.epoch() }
  expect offer.after(:claim_in_time, Moment.epoch() + 72h - 1ms)?.status == :claimed
  expect offer.after(:claim_in_time, Moment.epoch() + 72h) is none
}

test "only a pass or a lapse can be claimed late, for less than 14 days" (sample: Job) {
  job = Job { ..sample, since: Moment.epoch() }
  late = job.after(:claim_late, Moment.epoch() + 1h)
  expect (late is not none) == (job.status is :passed | :lapsed)

  ended = Job { ..job, status: each(:passed, :lapsed) }
  last = Moment.epoch() + 24h * 14 - 1ms
  expect ended.after(:claim_late, last) == Job { ..job, status: :claimed, since: last }
  expect ended.after(:claim_late, last + 1ms) is none
}

test "an offer that the timer hasn't lapsed yet can be claimed late" (sample: Job) {
  offer = Job { ..sample, status: :offered, since: Moment.epoch() }
  expect offer.after(:claim_late, Moment.epoch() + each(72h, 24h * 20))?.status == :claimed
}

fn month(moment: Str) -> Text { "{month_of(time.parse(moment) else panic("not a time"))}" }

expect month("2027-12-31T23:59:59Z") == "2027-12-01"
expect month("2028-01-01T00:00:00Z") == "2028-01-01"
