import server/scenarios { day, kill, start }
import ./scenes { fay_ann_and_bo, skip_ahead, two_ways_to_pat, with_server }

const by_pat = "reached pat through ann"

test "someone who moves before their yes reaches only the new company" with scenarios {
  with_server(() => {
    (fay, ann, _) = fay_ann_and_bo()
    _ = (ann.knows("pat", at: "Acme"), ann.knows("quin", at: "Acme", warmth: "cool"))
    (acme, globex) = (fay.aim_at("Acme"), fay.aim_at("Globex"))
    id = ann.claim_latest()
    _ = ann.knows("pat", at: "Globex")
    expect ann.report(id, "agreed").status() == 200

    expect fay.outcomes() == ["under_way", by_pat]
    expect ann.latest("contact.name") == "quin" and ann.latest("status") == "offered"

    // A job stays among the steps of the target that it was offered for.
    expect fay.get("/targets/{acme}/steps").text_at("items.1.contact") == "pat"
    expect fay.get("/targets/{globex}/steps").int_at("items.size") == 0
  })
}

test "a yes on the way to one target reaches another, whichever was added first" with scenarios {
  with_server(() => {
    (fay, ann, bo) = fay_ann_and_bo()
    sam = ann.bring_in("sam", favors: 3)
    _ = (ann.knows("sam", at: none, warmth: "close"), bo.knows("sam", at: "Acme"))
    _ = sam.knows("pat", at: "Globex")
    (acme, globex) = each((1, 0), (0, 1))
    for i in 0..2 {
      _ = fay.aim_at(if i == acme { "Acme" } else { "Globex" })
    }

    _ = ann.bring_a_yes()

    outcomes = fay.outcomes()
    expect outcomes[acme] == "reached sam through ann" and outcomes[globex] == "under_way"
    expect sam.latest("contact.name") == "pat" and sam.latest("status") == "offered"
  })
}

test "an entry made after a yes counts while it lasts, and its name stays private" with scenarios {
  with_server(() => {
    (fay, ann, bo) = fay_ann_and_bo()
    _ = (ann.knows("pat", at: "Acme"), fay.aim_at("Acme"))
    _ = ann.bring_a_yes()
    _ = (bo.knows("quin", at: "Globex"), fay.aim_at("Globex"))
    expect bo.latest("contact.name") == "quin"

    pat = bo.knows("pat", at: "Globex", called: "Patricia")
    expect fay.outcomes() == [by_pat, by_pat] and bo.get("/jobs").int_at("items.size") == 0
    expect not fay.founders_replies().any(reply => reply.contains("Patricia"))

    expect bo.delete("/contacts/{pat}").status() == 204
    expect fay.outcomes() == [by_pat, "under_way"]
    expect bo.latest("contact.name") == "quin" and bo.latest("status") == "offered"
  })
}

test "a yes keeps every company where the person was listed, until they refuse" with scenarios {
  with_server(() => {
    (fay, ann, bo) = fay_ann_and_bo()
    (pat, _) = (ann.knows("pat", at: "Acme"), bo.knows("pat", at: "Globex"))
    _ = (fay.aim_at("Acme"), fay.aim_at("Globex"))
    id = ann.bring_a_yes()
    expect fay.outcomes() == [by_pat, by_pat]

    expect ann.delete("/contacts/{pat}").status() == 204 and bo.delete("/seat").status() == 204
    kill()
    start([])
    expect fay.outcomes() == [by_pat, by_pat]

    expect ann.report(id, "refused").status() == 200
    expect fay.progress() == "no_route no_route"
  })
}

test "an adviser doesn't reach a company by being listed there" with scenarios {
  with_server(() => {
    (fay, ann, _) = fay_ann_and_bo()
    _ = (ann.knows("bo", at: "Acme"), fay.aim_at("Acme"))
    expect fay.progress() == "no_route"
  })
}

test "of several yeses, a target shows the one that was offered first" with scenarios {
  with_server(() => {
    (fay, ann, bo) = fay_ann_and_bo()
    _ = (ann.knows("pat", at: "Acme"), bo.knows("quin", at: "Globex"))
    _ = (fay.aim_at("Acme"), fay.aim_at("Globex"), fay.aim_at("Initech"))
    for member in [bo, ann] { _ = member.bring_a_yes() }

    by_quin = "reached quin through bo"
    expect fay.outcomes() == [by_pat, by_quin, "no_route"]

    _ = (ann.knows("pat", at: "Globex"), bo.knows("quin", at: "Acme"))
    expect fay.outcomes() == [by_pat, by_pat, "no_route"]

    _ = (bo.knows("quin", at: "Initech"), ann.knows("pat", at: " INITECH"))
    expect fay.outcomes() == [by_pat, by_quin, by_pat]
  })
}

test "a late yes counts for where the person is listed when it's reported" with scenarios {
  with_server(() => {
    (fay, ann, bo) = fay_ann_and_bo()
    _ = (ann.knows("pat", at: "Acme"), fay.aim_at("Acme"), fay.aim_at("Globex"))
    (late, _) = (ann.claim_latest(), bo.knows("pat", at: "Acme", called: "Patricia"))
    expect ann.report(late, "silent").status() == 200
    skip_ahead(day * 15)
    _ = bo.bring_a_yes()

    for member in [ann, bo] { _ = member.knows("pat", at: "Globex") }
    by_patricia = "reached Patricia through bo"
    expect fay.outcomes() == [by_patricia, by_patricia]
    expect ann.report(late, "agreed").status() == 200
    expect fay.outcomes() == [by_patricia, by_pat]
  })
}

test "a yes outlasts its introducer's refusal, which takes back only their name" with scenarios {
  with_server(() => {
    (fay, ann, _) = fay_ann_and_bo()
    sam = ann.bring_in("sam")
    _ = (ann.knows("sam", called: "Sammy"), sam.knows("pat", at: "Acme"), fay.aim_at("Acme"))
    id = ann.bring_a_yes()
    _ = sam.bring_a_yes()
    expect fay.outcomes() == ["reached pat through Sammy"]

    expect ann.report(id, "refused").status() == 200
    expect fay.outcomes() == ["reached pat through someone unnamed"]
  })
}

test "a refusal to one member undoes a yes to another" with scenarios {
  with_server(() => {
    (fay, ann, bo) = two_ways_to_pat()
    late = ann.finish_job("silent")
    skip_ahead(day * 15)
    _ = bo.bring_a_yes()
    expect fay.progress() == "reached"
    expect ann.report(late, "refused").status() == 200 and fay.progress() == "no_route"
  })
}
