// These break each rule on purpose. The routes never do, so nothing else would notice if a rule
// were weakened.
import ./samples { board, seat }

// Returns the name or message of the rule that stops `account` from making this edit, if any does.
fn broken_rule(before: State, account: Str, make_edit: fn(edit State)) -> Text? {
  var after = copy before, tx = saved_state.fake_tx(account, Moment.epoch())
  make_edit(edit after)
  saved_state.run_rules(before, after, edit tx)
  tx.broken_rule.map(rule => "{rule.text()}")
}

test "only a member says how many favors they offer" {
  expect broken_rule(State {}, "ann", state => seat(edit state, "ann", :supporter)) is none
  expect broken_rule(State {}, "fay", state => seat(edit state, "ann", :supporter))
    == "only a member says how many favors they offer"
}

test "a board has room for 100 members" {
  var before = State {}
  taken = each(99, 100)
  for n in 0..taken { seat(edit before, "{n}", :supporter) }
  broken = broken_rule(before, "ann", state => seat(edit state, "ann", :supporter))
  expect (broken is none) == (taken == 99)
}

test "an account can be on 20 boards" {
  row = Seat { id: "ann", account: "ann", role: :supporter, favors_per_month: 0 }
  count = each(20, 21)
  broken = broken_rule(State {}, "ann", state => {
    for n in 0..count { state.seats.put(("{n}", PersonId("ann")), row) }
  })

  expect (broken is none) == (count == 20)
}

test "a member can have 100 invitations out" {
  count = each(100, 101)
  broken = broken_rule(State {}, "ann", state => {
    for n in 0..count {
      invitation = Invitation { code_hash: "{n}", role: :supporter, expires: Moment.epoch() }
      state.invitations.put((board, PersonId("ann"), PersonId("{n}")), invitation)
    }
  })

  expect (broken is none) == (count == 100)
}
