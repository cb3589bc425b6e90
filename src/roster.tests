import server/scenarios
import ./scenes { found_board, two_ways_to_pat, use_code, with_server }

test "a supporter has no name on the founder's list until they agree" with scenarios {
  with_server(() => {
    fay = found_board("fay")
    ann = fay.bring_in("ann")
    _ = (ann.bring_in("samira").knows("pat", at: "Acme"), ann.knows("samira"), fay.aim_at("Acme"))
    id = ann.claim_latest()
    members = fay.get("/members")
    expect members.text_at("members.1.name") == "ann" and not members.contains("samira")
    expect ann.get("/members").status() == 403

    expect ann.report(id, "agreed").status() == 200
    expect fay.get("/members").text_at("members.2.name") == "samira"
  })
}

test "a removed member's offer moves on, and their codes stop working" with scenarios {
  with_server(() => {
    (fay, ann, bo) = two_ways_to_pat()
    codes = [ann.invite("eve"), bo.invite("ann")].map(reply => reply.text_at("code"))
    path = "/members/{fay.get("/members").text_at("members.1.id")}"
    expect bo.delete(path).status() == 403
    expect fay.delete(path).status() == 204

    expect ann.get("/jobs").status() == 404 and bo.latest("status") == "offered"
    for code in codes { expect use_code(ann.client, code).status() == 404 }
    expect fay.delete("/seat").status() == 409
  })
}

test "leaving frees neither the person who was approached nor the favor" with scenarios {
  with_server(() => {
    (fay, ann, _) = two_ways_to_pat()
    _ = ann.claim_latest()
    expect ann.delete("/seat").status() == 204
    expect use_code(ann.client, fay.invite("ann").text_at("code"), favors: 1).status() == 201
    expect ann.get("/contacts").int_at("items.size") == 0

    _ = (ann.knows("quin", at: "Globex"), fay.aim_at("Globex"))
    expect fay.progress() == "waiting waiting"
  })
}
