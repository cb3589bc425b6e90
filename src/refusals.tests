// What a no does to the yeses that came before it.
import server/scenarios { day }
import ./scenes { Seated, fay_ann_and_bo, skip_ahead, with_server }

// Returns Fay, Ann and Bo. Ann's approach to the supporter Sam went silent, and he has since agreed
// to Bo.
fn sam_agreed_to_bo() -> (Seated, Seated, Seated) {
  (fay, ann, bo) = fay_ann_and_bo()
  _ = ann.bring_in("sam", favors: 3)
  _ = (ann.knows("sam", at: "Acme", warmth: "close"), bo.knows("sam", at: "Acme"))
  _ = fay.aim_at("Acme")
  expect ann.report(ann.claim_latest(), "silent").status() == 200
  skip_ahead(day * 15)
  expect bo.report(bo.claim_latest(), "agreed").status() == 200
  (fay, ann, bo)
}

test "a no on one job takes back the yes on another, and the name with it" with scenarios {
  with_server(() => {
    (fay, ann, bo) = sam_agreed_to_bo()
    expect ann.report(ann.latest("id"), "refused").status() == 200

    expect fay.progress() == "no_route"
    expect fay.steps(fay.get("/targets").text_at("targets.0.id")) == ["refused", "refused"]
    expect not fay.founders_replies().any(reply => reply.contains("sam"))
    expect bo.latest("status") == "refused" and not bo.get("/jobs").contains("ann")
  })
}

test "a yes that's taken back is refused from the first no on, and for good" with scenarios {
  with_server(() => {
    (fay, ann, bo) = sam_agreed_to_bo()
    skip_ahead(day)
    expect ann.report(ann.latest("id"), "refused").status() == 200
    skip_ahead(day)
    expect bo.report(bo.latest("id"), each("agreed", "silent", "refused")).status() == 409

    steps = fay.get("/targets/{fay.get("/targets").text_at("targets.0.id")}/steps")
    expect steps.json_at("items.0") == steps.json_at("items.1")
  })
}
