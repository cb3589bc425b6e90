// Claiming a job after it has been passed or has lapsed.
import tasks
import server/scenarios { day, hour, kill, minute, move_clock, start, stored_rows }
import ./scenes {
  Seated, expect_wrong_status, fay_ann_and_bo, found_board, skip_ahead, two_ways_to_pat,
  with_server,
}

fn stored() -> List<Text> {
  (stored_rows("jobs") + stored_rows("targets")).map(row => row.value)
}

// The claim gets the one 409, and changes nothing.
fn expect_claim_rejected(member: Seated, job: Str) {
  before = stored()
  expect_wrong_status(member.claim_job(job))
  expect stored() == before
}

// Returns Fay, Ann, Bo and the job for Pat at Acme, which Ann has passed.
fn ann_has_passed() -> (Seated, Seated, Seated, Text) {
  (fay, ann, bo) = fay_ann_and_bo()
  _ = (ann.knows("pat", at: "Acme"), fay.aim_at("Acme"))
  job = ann.pass_latest()
  (fay, ann, bo, job)
}

test "a job that was passed can be claimed by its member, and is then like any other"
    with scenarios {
  with_server(() => {
    fay = found_board("fay")
    (ann, bo) = (fay.bring_in("ann", favors: 1), fay.bring_in("bo", favors: 3))
    _ = ann.knows("pat", at: "Acme")
    acme =
      fay.post("/targets", `{"company":"Acme","ask":"Twenty minutes on invoices"}`).text_at("id")
    job = ann.pass_latest()
    expect fay.progress() == "no_route"
    expect bo.claim_job(job).status() == 404 and fay.claim_job(job).status() == 404

    reply = ann.claim_job(job)
    expect reply.status() == 200 and reply.text_at("id") == job
    expect reply.text_at("status") == "claimed" and reply.is_time_near("deadline", day * 7)
    expect reply.text_at("ask") == "Twenty minutes on invoices"
    expect fay.progress() == "under_way" and fay.get("/targets").int_at("targets.0.hops_left") == 1
    expect fay.steps(acme) == ["claimed"]
    expect_claim_rejected(ann, job)
    expect ann.pass_job(job).status() == 409

    kill()
    start([])
    expect ann.report(job, "agreed").status() == 200 and fay.progress() == "reached"
  })
}

test "a late claim withdraws its target's offer, whose favor goes to another target"
    with scenarios {
  with_server(() => {
    fay = found_board("fay")
    (ann, bo) = (fay.bring_in("ann", favors: 3), fay.bring_in("bo", favors: 1))
    _ = ann.knows("pat", at: "Acme", warmth: "close")
    _ = (bo.knows("quin", at: "Acme"), bo.knows("raj", at: "Globex"))
    (acme, job) = (fay.aim_at("Acme"), ann.pass_latest())
    _ = fay.aim_at("Globex")
    expect bo.jobs() == ["offered quin"] and fay.progress() == "under_way waiting"

    expect ann.claim_job(job).status() == 200 and bo.jobs() == ["offered raj"]
    expect fay.progress() == "under_way under_way" and fay.steps(acme) == ["claimed"]
  })
}

test "the offer that's withdrawn may be for the same person" with scenarios {
  with_server(() => {
    (_, ann, bo) = two_ways_to_pat()
    job = ann.pass_latest()
    expect bo.jobs() == ["offered pat"]
    expect ann.claim_job(job).status() == 200 and bo.jobs() == []
  })
}

test "a late claim waits for a step that's claimed, and is too late if that reaches the target"
    with scenarios {
  with_server(() => {
    (fay, ann, bo) = fay_ann_and_bo()
    _ = (ann.knows("pat", at: "Acme", warmth: "close"), bo.knows("quin", at: "Acme"))
    (acme, job, other) = (fay.aim_at("Acme"), ann.pass_latest(), bo.claim_latest())
    expect_claim_rejected(ann, job)
    expect ann.jobs() == ["passed pat"]

    if each(false, true) {
      expect bo.report(other, "agreed").status() == 200
      expect_claim_rejected(ann, job)
    } else {
      expect bo.report(other, "silent").status() == 200 and fay.progress() == "no_route"
      expect ann.claim_job(job).status() == 200
      expect fay.get("/targets").text_at("targets.0.step.status") == "claimed"
      expect fay.steps(acme) == ["silent", "claimed"]
    }
  })
}

test "a lapsed offer can be claimed 13 days on, and then has a week" with scenarios {
  with_server(() => {
    (fay, ann, _) = fay_ann_and_bo()
    skip_ahead(hour * 3)  // A scene starts at 09:00 on March 1.
    _ = (ann.knows("pat", at: "Acme"), fay.aim_at("Acme"))
    skip_ahead(day * 3)
    expect ann.jobs() == ["lapsed pat"]

    skip_ahead(day * 13)
    expect ann.claim_job(ann.latest("id")).status() == 200
    skip_ahead(day * 7 - minute)
    expect ann.jobs() == ["claimed pat"]
    skip_ahead(minute)
    expect ann.jobs() == ["silent pat"]
  })
}

test "a pass can't be claimed 14 days on" with scenarios {
  with_server(() => {
    (_, ann, _, job) = ann_has_passed()
    skip_ahead(day * 14)
    expect_claim_rejected(ann, job)
  })
}

test "an offer can be claimed between its deadline and the timer" with scenarios {
  with_server(() => {
    (fay, ann, bo) = two_ways_to_pat()
    job = ann.latest("id")
    move_clock(day * 3)
    expect ann.jobs() == ["offered pat"] and ann.claim_job(job).status() == 200
    skip_ahead(hour)
    expect ann.jobs() == ["claimed pat"] and bo.jobs() == [] and fay.progress() == "under_way"
  })
}

test "a late claim's favor stays in the month of its offer" with scenarios {
  with_server(() => {
    skip_ahead(day * 335)  // It's now January 30.
    fay = found_board("fay")
    ann = fay.bring_in("ann", favors: 1)
    _ = (ann.knows("pat", at: "Acme"), ann.knows("quin", at: "Globex"))
    _ = (fay.aim_at("Acme"), fay.aim_at("Globex"))
    job = ann.pass_latest()
    expect fay.progress() == "no_route waiting"

    skip_ahead(day * 2)
    offer = ann.latest("id")
    expect ann.latest("deadline").starts_with("2028-02-04")
    expect ann.claim_job(job).status() == 200
    expect ann.jobs() == ["offered quin", "claimed pat"] and ann.latest("id") == offer
  })
}

test "a late claim may start a longer chain" with scenarios {
  with_server(() => {
    (fay, ann, _) = fay_ann_and_bo()
    sam = ann.bring_in("sam", favors: 3)
    _ = (ann.knows("sam", at: none), sam.knows("pat", at: "Acme"), fay.aim_at("Acme"))
    job = ann.pass_latest()
    expect fay.progress() == "no_route"

    expect sam.set_favors(0).status() == 200
    expect_claim_rejected(ann, job)
    expect sam.set_favors(3).status() == 200 and ann.claim_job(job).status() == 200
    expect fay.progress() == "under_way" and fay.get("/targets").int_at("targets.0.hops_left") == 2
    expect ann.report(job, "agreed").status() == 200 and sam.jobs() == ["offered pat"]
  })
}

test "a late claim needs a target, and an entry that fits it" with scenarios {
  with_server(() => {
    (fay, ann, _) = fay_ann_and_bo()
    pat = ann.knows("pat", at: "Acme", department: "sales")
    (acme, job) = (fay.aim_at("Acme"), ann.pass_latest())

    _ = fay.look_in(acme, ["finance"])
    expect_claim_rejected(ann, job)
    _ = fay.look_in(acme, [])

    expect ann.delete("/contacts/{pat}").status() == 204
    expect_claim_rejected(ann, job)
    _ = ann.knows("pat", at: "Acme", department: "sales")

    expect fay.delete("/targets/{acme}").status() == 204
    expect_claim_rejected(ann, job)
    _ = fay.aim_at(each("Acme", " ACME"))

    expect ann.claim_job(job).status() == 200 and fay.progress() == "under_way"
  })
}

// ## The rules that outrank a late claim

test "a late claim starts no second approach to a person" with scenarios {
  with_server(() => {
    (fay, ann, bo, job) = ann_has_passed()
    _ = (bo.knows("pat", at: "Globex"), fay.aim_at("Globex"))
    expect bo.jobs() == ["offered pat"]
    expect_claim_rejected(ann, job)

    if each(false, true) {
      _ = bo.claim_latest()
      expect_claim_rejected(ann, job)
    } else {
      _ = bo.pass_latest()
      expect ann.claim_job(job).status() == 200
    }
  })
}

test "a late claim goes to nobody who has refused, is resting or is known already" with scenarios {
  with_server(() => {
    (fay, ann, bo, job) = ann_has_passed()
    _ = bo.knows("pat", at: "Acme")
    answer = each("refused", "silent", "agreed")
    step = bo.finish_job(answer)
    if answer == "agreed" {
      expect fay.set_aside(fay.first_target(), step).status() == 200
    }

    expect fay.progress() == "no_route"
    expect_claim_rejected(ann, job)
  })
}

test "a member who has refused can't claim late" with scenarios {
  with_server(() => {
    (fay, ann, _) = fay_ann_and_bo()
    sam = ann.bring_in("sam")
    _ = (ann.knows("sam"), sam.knows("pat", at: "Acme"), fay.aim_at("Acme"))
    step = ann.bring_a_yes()
    job = sam.pass_latest()
    expect fay.refuse(step).status() == 200
    expect_claim_rejected(sam, job)
  })
}

test "a late claim has to be within the favors that its member offers now" with scenarios {
  with_server(() => {
    (fay, ann, _, job) = ann_has_passed()
    _ = (ann.knows("quin", at: "Globex"), fay.aim_at("Globex"), ann.claim_latest())
    for favors in [0, 1] {
      expect ann.set_favors(favors).status() == 200
      expect_claim_rejected(ann, job)
    }

    expect ann.set_favors(2).status() == 200 and ann.claim_job(job).status() == 200
  })
}

test "a member who has left can claim late only as an adviser again, at the same address"
    with scenarios {
  with_server(() => {
    (fay, ann, bo, job) = ann_has_passed()
    expect ann.delete("/seat").status() == 204 and ann.claim_job(job).status() == 404

    (inviter, address) = (each(fay, bo), each("ann", "annie"))
    expect inviter.let_in(ann, address).status() == 201
    _ = ann.knows("pat", at: "Acme")
    if address == "annie" {
      // Someone else takes her old seat, and lists the same person.
      other = fay.newcomer("eve")
      expect fay.let_in(other, "ann").status() == 201
      _ = other.knows("pat", at: "Acme")
      expect other.claim_job(job).status() == 404
    }

    if inviter.client.name == "fay" and address == "ann" {
      expect ann.claim_job(job).status() == 200
    } else {
      expect_claim_rejected(ann, job)
    }
  })
}

// ## Races and failures

test "of a late claim and a claim of the offer that followed it, just one goes through"
    with scenarios {
  with_server(() => {
    (_, ann, bo) = two_ways_to_pat()
    (late, offer) = (ann.pass_latest(), bo.latest("id"))
    statuses = simulate(only: [], () => tasks.map_index(2, i => {
      if i == 0 { ann.claim_job(late).status() } else { bo.claim_job(offer).status() }
    }))

    jobs = (ann.jobs(), bo.jobs())
    if statuses[0] == 200 {
      expect statuses[1] == 404 and jobs == (["claimed pat"], [])
    } else {
      expect statuses == [409, 200] and jobs == (["passed pat"], ["claimed pat"])
    }
  })
}

test "of late claims that come at once for one target, just one goes through" with scenarios {
  with_server(() => {
    (fay, ann, bo, job) = ann_has_passed()
    _ = bo.knows("quin", at: "Acme")
    tries = [(ann, job), (ann, job), (bo, bo.pass_latest())]
    statuses =
      simulate(only: [], () => tasks.map_index(3, i => tries[i].0.claim_job(tries[i].1).status()))
    expect statuses.sorted() == [200, 409, 409]
    expect fay.steps(fay.first_target()).sorted() == ["claimed", "passed"]
  })
}

test "whatever fails, a late claim is saved along with the withdrawal of the offer" with scenarios {
  with_server(() => {
    (_, ann, bo) = two_ways_to_pat()
    job = ann.pass_latest()
    reply = simulate(() => ann.claim_job(job))

    is_saved = ann.latest("status") == "claimed"
    if reply.end is :status(200) { expect is_saved }
    expect bo.jobs() == if is_saved { [] } else { ["offered pat"] }
  })
}
