import tasks
import server/scenarios { kill, start, stored_rows }
import ./scenes { fay_ann_and_bo, found_board, two_ways_to_pat, unnamed, use_code, with_server }

test "a supporter has no name on the founder's list until they agree" with scenarios {
  with_server(() => {
    fay = found_board("fay")
    ann = fay.bring_in("ann")
    _ = (ann.bring_in("samira").knows("pat", at: "Acme"), ann.knows("samira"), fay.aim_at("Acme"))
    id = ann.claim_latest()
    members = fay.get("/members")
    expect members.text_at("members.1.name") == "ann" and not members.contains("samira")
    expect ann.get("/members").status() == 403

    expect ann.report(id, "agreed").status() == 200
    expect fay.get("/members").text_at("members.2.name") == "samira"
  })
}

test "a removed member's offer moves on, and their codes stop working" with scenarios {
  with_server(() => {
    (fay, ann, bo) = two_ways_to_pat()
    codes = [ann.invite("eve"), bo.invite("ann")].map(reply => reply.text_at("code"))
    expect bo.remove_id(fay.member_id("ann")).status() == 403
    expect fay.remove("ann").status() == 204

    expect ann.get("/jobs").status() == 404 and bo.latest("status") == "offered"
    for code in codes { expect use_code(ann.client, code).status() == 404 }
    expect fay.delete("/seat").status() == 409
  })
}

test "leaving frees neither the person who was approached nor the favor" with scenarios {
  with_server(() => {
    (fay, ann, _) = two_ways_to_pat()
    _ = ann.claim_latest()
    expect ann.delete("/seat").status() == 204
    expect fay.let_in(ann, "ann", favors: 1).status() == 201
    expect ann.get("/contacts").int_at("items.size") == 0

    _ = (ann.knows("quin", at: "Globex"), fay.aim_at("Globex"))
    expect fay.progress() == "waiting waiting"
  })
}

test "the founder can't remove herself" with scenarios {
  with_server(() => {
    (fay, _, _) = fay_ann_and_bo()
    reply = fay.remove("fay")
    expect reply.status() == 409 and reply.text_at("error") == "is_founder"
    expect fay.get("").text_at("role") == "founder"
  })
}

test "a removed member who is invited back can report a yes on the job that was called off"
    with scenarios {
  with_server(() => {
    (fay, ann, bo) = fay_ann_and_bo()
    _ = (ann.knows("pat", at: "Acme", warmth: "close"), bo.knows("pat", at: "Acme"))
    (_, job) = (fay.aim_at("Acme"), ann.claim_latest())
    expect fay.remove("ann").status() == 204
    kill()
    start([])
    expect fay.progress() == "waiting" and bo.jobs() == []

    expect fay.let_in(ann, "ann").status() == 201 and ann.jobs() == ["called_off"]
    reply = ann.report(job, "agreed")
    expect reply.status() == 409 and reply.text_at("error") == "contact_deleted"

    _ = ann.knows("pat", at: "Acme")
    expect ann.report(job, "agreed").status() == 200
    expect fay.outcomes() == ["reached pat through ann"]
  })
}

// ## Keeping a removed member out

test "no member's code lets a removed account back in, for any address" with scenarios {
  with_server(() => {
    (fay, ann, _) = fay_ann_and_bo()
    sam = ann.bring_in("sam", favors: 3)
    _ = (ann.knows("pat", at: "Acme"), fay.aim_at("Acme"))
    job = ann.bring_a_yes()

    first = sam.invite("annie").text_at("code")
    expect fay.remove("ann").status() == 204
    codes = [first, sam.invite("ann").text_at("code"), sam.invite("bo").text_at("code")]
    kill()
    start([])

    before = stored_rows("seats") + stored_rows("invitations")
    replies = codes.map(code => use_code(ann.client, code))
    expect replies.all(reply => reply.status() == 403 and reply.body == replies[0].body)
    expect replies[0].text_at("error") == "removed"
    expect stored_rows("seats") + stored_rows("invitations") == before
    expect ann.report(job, "refused").status() == 404 and fay.progress() == "reached"

    eve = fay.newcomer("eve")
    expect use_code(eve.client, first).status() == 201 and eve.jobs() == []
    expect found_board("gus").bring_in("hal").let_in(ann, "ann").status() == 201
  })
}

test "the founder's invitation ends a removal, and leaving by choice isn't one" with scenarios {
  with_server(() => {
    (fay, ann, bo) = fay_ann_and_bo()
    expect fay.remove("ann").status() == 204

    // It has to be accepted, and to give her a seat.
    code = fay.invite(each("ann", "annie")).text_at("code")
    expect fay.let_in(ann, "bo").status() == 409 and bo.let_in(ann, "ann").status() == 403
    expect use_code(ann.client, code).text_at("role") == "adviser"

    expect ann.delete("/seat").status() == 204
    expect bo.let_in(ann, "ann").text_at("role") == "supporter"
    expect fay.remove(unnamed).status() == 204 and bo.let_in(ann, "ann").status() == 403
  })
}

test "a code that's used as its holder is removed doesn't keep her on the board" with scenarios {
  with_server(() => {
    (fay, ann, bo) = fay_ann_and_bo()
    code = bo.invite("annie").text_at("code")
    statuses = simulate(only: [], () => tasks.map_index(2, i => {
      if i == 0 { fay.remove("ann").status() } else { use_code(ann.client, code).status() }
    }))

    expect statuses == [204, 403] or statuses == [204, 409]
    expect ann.get("").status() == 404
  })
}
