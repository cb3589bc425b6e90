// What a no does to the yeses that came before it, whether a member or the founder records it.
import tasks
import server/scenarios { day, kill, start, stored_rows }
import ./scenes { Seated, fay_ann_and_bo, found_board, skip_ahead, with_server }

// Returns Fay, Ann and Bo. Ann's approach to the supporter Sam went silent, and he has since agreed
// to Bo.
fn sam_agreed_to_bo() -> (Seated, Seated, Seated) {
  (fay, ann, bo) = fay_ann_and_bo()
  _ = ann.bring_in("sam", favors: 3)
  _ = (ann.knows("sam", at: "Acme", warmth: "close"), bo.knows("sam", at: "Acme"))
  _ = fay.aim_at("Acme")
  _ = ann.finish_job("silent")
  skip_ahead(day * 15)
  _ = bo.bring_a_yes()
  (fay, ann, bo)
}

test "a no on one job takes back the yes on another, and the name with it" with scenarios {
  with_server(() => {
    (fay, ann, bo) = sam_agreed_to_bo()
    expect ann.report(ann.latest("id"), "refused").status() == 200

    expect fay.progress() == "no_route"
    expect fay.steps(fay.first_target()) == ["refused", "refused"]
    expect not fay.founders_replies().any(reply => reply.contains("sam"))
    expect bo.latest("status") == "refused" and not bo.get("/jobs").contains("ann")
  })
}

test "a yes that's taken back is refused from the first no on, and for good" with scenarios {
  with_server(() => {
    (fay, ann, bo) = sam_agreed_to_bo()
    skip_ahead(day)
    expect ann.report(ann.latest("id"), "refused").status() == 200
    skip_ahead(day)
    expect bo.report(bo.latest("id"), each("agreed", "silent", "refused")).status() == 409

    steps = fay.get("/targets/{fay.first_target()}/steps")
    expect steps.json_at("items.0") == steps.json_at("items.1")
  })
}

// ## The founder's no

// The id of the step that the founder's first target shows.
fn first_step(founder: Seated) -> Text { founder.get("/targets").text_at("targets.0.step.id") }

test "the founder records a no after the introducer has left, and it's final" with scenarios {
  with_server(() => {
    (fay, ann, bo) = fay_ann_and_bo()
    _ = (ann.knows("pat", at: "Acme", warmth: "close"), bo.knows("quin", at: "Acme"))
    acme = fay.aim_at("Acme")
    _ = ann.bring_a_yes()
    expect ann.delete("/seat").status() == 204
    expect fay.steps(acme) == ["agreed pat with an id"]

    step = first_step(fay)
    reply = fay.refuse(step)
    expect reply.status() == 200
    expect reply.body == fay.get("/targets/{acme}/steps").json_at("items.1")
    expect fay.steps(acme) == ["offered", "refused"] and fay.progress() == "under_way"
    expect bo.latest("contact.name") == "quin" and bo.latest("status") == "offered"
    expect fay.refuse(step).status() == 404

    kill()
    start([])
    _ = (bo.knows("pat", at: "Globex"), fay.aim_at("Globex"))
    expect fay.progress() == "under_way no_route"
  })
}

test "the founder's no for a supporter stops his jobs, and keeps the yes that he brought"
    with scenarios {
  with_server(() => {
    (fay, ann, _) = fay_ann_and_bo()
    sam = ann.bring_in("sam", favors: 3)
    _ = (ann.knows("sam", at: none), sam.knows("pat", at: "Acme"), sam.knows("quin", at: "Globex"))
    (acme, _) = (fay.aim_at("Acme"), fay.aim_at("Globex"))
    _ = ann.bring_a_yes()
    for_pat = sam.get("/jobs").text_at("items.1.id")
    expect sam.claim_job(for_pat).status() == 200
    expect sam.report(for_pat, "agreed").status() == 200
    _ = sam.claim_latest()

    expect fay.refuse(fay.get("/targets/{acme}/steps").text_at("items.1.id")).status() == 200
    expect ann.latest("status") == "refused"
    expect sam.latest("contact.name") == "quin" and sam.latest("status") == "called_off"
    expect fay.outcomes() == ["reached pat through someone unnamed", "no_route"]
    expect not fay.founders_replies().any(reply => reply.contains("sam"))
  })
}

test "only this board's founder refuses a step, and only a yes, whose target may have gone"
    with scenarios {
  with_server(() => {
    (fay, ann, bo) = fay_ann_and_bo()
    (_, acme) = (ann.knows("pat", at: "Acme"), fay.aim_at("Acme"))
    (job, not_found) = (ann.claim_latest(), fay.refuse("made-up"))
    expect fay.steps(acme) == ["claimed"] and not fay.get("/targets").contains(job)
    expect not_found.status() == 404
    expect fay.refuse(job).status() == 404 and fay.refuse(job).body == not_found.body
    expect ann.latest("status") == "claimed"

    expect ann.report(job, "agreed").status() == 200
    step = first_step(fay)
    for member in [ann, bo] {
      expect member.refuse(step).status() == 403 and member.refuse("made-up").status() == 403
    }

    expect found_board("gus").refuse(step).body == not_found.body
    expect fay.progress() == "reached"

    expect fay.delete("/targets/{acme}").status() == 204 and fay.refuse(step).status() == 200
    expect fay.post("/targets", `{"company":"Acme"}`).text_at("status") == "no_route"
  })
}

test "a target that's reached as it's added has its step's id" with scenarios {
  with_server(() => {
    (fay, ann, _) = sam_agreed_to_bo()
    _ = ann.knows("sam", at: "Globex")
    expect fay.post("/targets", `{"company":"Globex"}`).text_at("step.id") == first_step(fay)
  })
}

test "one no takes back two yeses, and then every id gets the same 404" with scenarios {
  with_server(() => {
    (fay, ann, bo) = sam_agreed_to_bo()
    expect ann.report(ann.latest("id"), "agreed").status() == 200
    ids = [ann.latest("id"), bo.latest("id")]
    expect fay.refuse(ids[each(0, 1)]).status() == 200
    expect ann.latest("status") == "refused" and bo.latest("status") == "refused"

    (not_found, jobs) = (fay.refuse("made-up"), stored_rows("jobs"))
    for id in ids[..] + [fay.board, "x".repeat(4_000)] {
      expect fay.refuse(id).status() == 404 and fay.refuse(id).body == not_found.body
    }

    expect stored_rows("jobs") == jobs
  })
}

test "if the founder and the introducer record a no at once, just one of them does" with scenarios {
  with_server(() => {
    (fay, _, bo) = sam_agreed_to_bo()
    step = first_step(fay)
    replies = simulate(only: [], () => tasks.map_index(3, i => {
      if i == 0 { bo.report(step, "refused") } else { fay.refuse(step) }
    }))

    statuses = replies.map(reply => reply.status())
    expect statuses == [200, 404, 404] or statuses.sorted() == [200, 404, 409]
    expect fay.progress() == "no_route"
  })
}
