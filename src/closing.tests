import server/scenarios { wait }
import ./people { PersonId }
import ./samples { board, know, put_job }
import ./scenes { sign_up, two_ways_to_pat, use_code, with_server }
import ./state { FormerAdviser, Removal }

test "a board closes when its founder says so, or deletes her account" with scenarios {
  with_server(() => {
    (fay, ann, _) = two_ways_to_pat()
    id = ann.claim_latest()
    if each(false, true) { expect ann.report(id, "refused").status() == 200 }
    code = ann.invite("sam").text_at("code")
    expect ann.delete("").status() == 403 and fay.remove("bo").status() == 204
    reply = if each(false, true) { fay.delete_account() } else { fay.delete("") }
    expect reply.status() == 204

    wait(5s)
    expect ann.client.get("/boards").int_at("boards.size") == 0
    expect use_code(sign_up("sam"), code).status() == 404
    expect not scenarios.stored_rows().any(row => row.key.contains(fay.board))
  })
}

test "a member who deletes their account leaves the board" with scenarios {
  with_server(() => {
    (fay, ann, bo) = two_ways_to_pat()
    expect ann.delete_account().status() == 204
    wait(5s)
    expect fay.get("/members").int_at("members.size") == 2 and bo.latest("status") == "offered"
  })
}

test "a sweep goes on until every row has gone" {
  var state = State {}
  (jobs, removals, advisers) = each((5, 1, 1), (1, 5, 1), (1, 1, 5))
  for n in 0..3 { know(edit state, "ann", "c{n}") }
  for n in 0..jobs { put_job(edit state, "ann", "c{n}", :refused) }
  for n in 0..removals { state.removals.put((board, "{n}"), Removal {}) }
  for n in 0..advisers {
    state.former_advisers.put((board, PersonId("{n}")), FormerAdviser {})
  }

  for is_last in [false, false, true] {
    sweep(edit state, board, Moment.epoch(), 2)
    expect state.sweeps.has(board) != is_last
  }

  expect state.contacts.size() == 0 and state.jobs.size() == 0
  expect state.removals.size() == 0 and state.former_advisers.size() == 0
}
