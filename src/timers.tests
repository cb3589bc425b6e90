import server/scenarios { day, hour, kill, start }
import ./scenes { found_board, skip_ahead, two_ways_to_pat, with_server }

test "an offer lapses after three days, even across a restart, and goes to someone else"
    with scenarios {
  with_server(() => {
    (_, ann, bo) = two_ways_to_pat()
    skip_ahead(day * 3 - hour)
    expect ann.latest("status") == "offered"
    kill()
    start([])
    skip_ahead(hour)
    expect ann.latest("status") == "lapsed" and bo.latest("status") == "offered"
  })
}

test "a week of silence sends the chain to someone else at the company" with scenarios {
  with_server(() => {
    (_, ann, bo) = two_ways_to_pat()
    _ = (ann.claim_latest(), bo.knows("quin", at: "Acme", warmth: "cool"))
    skip_ahead(day * 7 - hour)
    expect ann.latest("status") == "claimed"
    skip_ahead(hour)
    expect ann.latest("status") == "silent" and bo.latest("contact.name") == "quin"
  })
}

test "a silent person is tried again after a rest, and their late answer calls that off"
    with scenarios {
  with_server(() => {
    (fay, ann, bo) = two_ways_to_pat()
    id = ann.finish_job("silent")
    skip_ahead(day * 13)
    expect fay.progress() == "waiting"
    skip_ahead(day * 2)
    second_id = bo.claim_latest()

    (answer, progress, second_yes) = each(("agreed", "reached", 200), ("refused", "no_route", 409))
    expect ann.report(id, answer).status() == 200
    expect bo.latest("status") == "called_off" and fay.progress() == progress
    expect bo.report(second_id, "agreed").status() == second_yes
  })
}

test "a target that's waiting for a favor gets it as the month begins" with scenarios {
  with_server(() => {
    fay = found_board("fay")
    ann = fay.bring_in("ann", favors: 1)
    _ = (ann.knows("pat", at: "Acme"), ann.knows("quin", at: "Globex"))
    _ = (fay.aim_at("Acme"), fay.aim_at("Globex"))
    _ = ann.bring_a_yes()

    skip_ahead(day * 30 + hour * 14)  // A scene starts at 09:00 on March 1.
    expect fay.log_in_again().progress() == "reached waiting"
    skip_ahead(hour)
    expect fay.log_in_again().progress() == "reached under_way"
  })
}
