import ./job { Status }
import ./samples { board, put_job, seat }
import ./state { FormerAdviser }

// The cost of a warm hop, some days after Ann's one favor went on a job about Pat. It's none if the
// hop isn't ready.
fn cost_after(status: Status, days: Int, from: Str, to: Str) -> u32? {
  var state = State {}
  for name in ["ann", "bo", "pat"] { seat(edit state, name, :supporter, favors: 1) }
  put_job(edit state, "ann", "pat", status)
  tie = Tie { from: PersonId(from), to: PersonId(to), warmth: :warm }
  Survey(state, board, Moment.epoch() + 24h * days).hops([tie], :ready).first()?.cost
}

test "a member's favors come back with the month, and the job is forgotten after 90 days" {
  expect [30, 31, 89, 90].map(days => cost_after(:passed, days, "ann", "quin")) == [none, 9, 9, 7]
}

test "after a silence a person rests for two weeks, and then costs more than others" {
  status: Status = each(:silent, :called_off)
  expect [13, 14, 90].map(days => cost_after(status, days, "bo", "pat")) == [none, 9, 7]
}

test "an offer that wasn't taken costs the contact nothing" {
  expect cost_after(each(:passed, :lapsed), 0, "bo", "pat") == 7
}

test "a hop that came to nothing isn't tried again for 90 days" {
  status: Status = each(:passed, :silent)
  expect [89, 90].map(days => cost_after(status, days, "ann", "pat")) == [none, 7]
}

test "there's no hop to someone who is being approached, has agreed or has refused" {
  expect cost_after(each(:offered, :claimed, :agreed("Pat"), :refused), 9_999, "bo", "pat") is none
}

test "there's no hop from someone who has refused, or who isn't a member" {
  expect cost_after(:refused, 9_999, each("pat", "eve"), "quin") is none
}

test "the founder knows a former adviser, but he starts a chain only once he has agreed" {
  var state = State {}
  (bo, has_agreed) = (PersonId("bo"), each(false, true))
  seat(edit state, "bo", :supporter)
  state.former_advisers.put((board, bo), FormerAdviser {})
  if has_agreed { put_job(edit state, "ann", "bo", :agreed("Bo")) }

  survey = Survey(state, board, Moment.epoch())
  expect survey.is_known(bo) and not survey.may_approach(bo)
  expect survey.may_start(bo) == has_agreed
}
