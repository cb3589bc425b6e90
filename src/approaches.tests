import server/scenarios { day }
import ./scenes {
  Seated, expect_wrong_status, fay_ann_and_bo, found_board, skip_ahead, two_ways_to_pat,
  with_server,
}

test "the founder learns each name on a chain only as that person agrees" with scenarios {
  with_server(() => {
    fay = found_board("fay")
    ann = fay.bring_in("ann")
    sam = ann.bring_in("samira")
    _ = (ann.knows("samira"), sam.knows("patrick", at: "Acme"))
    steps = "/targets/{fay.aim_at("Acme")}/steps"
    expect sam.get("/jobs").int_at("items.size") == 0

    for (member, contact, hops) in [(ann, "samira", 2), (sam, "patrick", 1)] {
      expect member.get("/jobs").text_at("items.0.contact.name") == contact
      id = member.claim_latest()
      expect fay.get("/targets").int_at("targets.0.hops_left") == hops
      expect not fay.get("/targets").contains(contact) and not fay.get(steps).contains(contact)

      expect member.report(id, "agreed").status() == 200

      // Steps are listed newest first, and the next hop has been offered by now.
      step = "items.{hops - 1}"
      expect fay.get(steps).text_at("{step}.contact") == contact
      expect fay.get(steps).text_at("{step}.introducer") == member.client.name
    }

    expect fay.progress() == "reached"
  })
}

test "a founder who offers a favor is offered her own contact" with scenarios {
  with_server(() => {
    (fay, _, _) = fay_ann_and_bo()
    _ = (fay.knows("pat", at: "Acme"), fay.aim_at("Acme"))
    expect fay.progress() == "no_route"
    expect fay.set_favors(1).status() == 200 and fay.jobs() == ["offered pat"]
    _ = fay.bring_a_yes()
    expect fay.outcomes() == ["reached pat through fay"]
  })
}

test "correcting an entry doesn't change the name in a yes" with scenarios {
  with_server(() => {
    (fay, ann, _) = fay_ann_and_bo()
    _ = (ann.knows("pat", at: "Acme", called: "Pta"), fay.aim_at("Acme"))
    _ = ann.bring_a_yes()
    _ = ann.knows("pat", at: "Acme", called: "Pat")
    expect ann.jobs() == ["agreed Pat"] and fay.outcomes() == ["reached Pta through ann"]
  })
}

test "an offer that's passed goes to someone else, and can't be claimed once they have claimed"
    with scenarios {
  with_server(() => {
    (_, ann, bo) = two_ways_to_pat()
    id = ann.latest("id")
    expect bo.claim_job(id).status() == 404
    expect ann.report(id, "agreed").status() == 409
    expect ann.pass_job(id).status() == 200
    expect bo.latest("status") == "offered"
    _ = bo.claim_latest()
    expect ann.claim_job(id).status() == 409
  })
}

test "a refusal closes everyone's route, even after a yes or a fresh entry" with scenarios {
  with_server(() => {
    (fay, ann, bo) = two_ways_to_pat()
    id = ann.claim_latest()
    if each(false, true) { expect ann.report(id, "agreed").status() == 200 }
    expect ann.report(id, "refused").status() == 200
    expect ann.report(id, "agreed").status() == 409

    expect bo.delete("/contacts/{bo.knows("pat")}").status() == 204
    _ = bo.knows("PAT", at: "Acme")
    expect fay.progress() == "no_route" and bo.get("/jobs").int_at("items.size") == 0
  })
}

test "a deleted contact can still refuse, but has no name to agree with" with scenarios {
  with_server(() => {
    (_, ann, bo) = two_ways_to_pat()
    id = ann.claim_latest()
    expect ann.delete("/contacts/{ann.latest("contact.id")}").status() == 204
    expect bo.get("/jobs").int_at("items.size") == 0
    expect ann.report(id, "agreed").text_at("error") == "contact_deleted"
    expect ann.report(id, "refused").status() == 200
  })
}

test "an answer on a job that was never claimed doesn't show who has refused" with scenarios {
  with_server(() => {
    (fay, ann, bo) = two_ways_to_pat()
    (id, pat) = (ann.latest("id"), ann.latest("contact.id"))
    expect_answers_rejected(ann, id)
    if each(false, true) { skip_ahead(day * 3) } else { _ = ann.pass_latest() }
    _ = bo.finish_job(each("agreed", "refused"))

    before = fay.get("/targets").body
    expect_answers_rejected(ann, id)
    expect ann.delete("/contacts/{pat}").status() == 204
    expect_answers_rejected(ann, id)
    expect fay.get("/targets").body == before
  })
}

fn expect_answers_rejected(member: Seated, job: Str) {
  for answer in ["agreed", "refused", "silent"] { expect_wrong_status(member.report(job, answer)) }
}

test "a yes on a job that was claimed is told when a refusal has closed the route" with scenarios {
  with_server(() => {
    (_, ann, bo) = two_ways_to_pat()
    id = ann.finish_job("silent")
    skip_ahead(day * 15)
    _ = bo.finish_job("refused")
    expect ann.report(id, "agreed").text_at("error") == "route_closed"
  })
}
