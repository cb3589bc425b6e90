import tasks
import server/scenarios { day, stored_rows, wait }
import ./scenes { fay_ann_and_bo, found_board, sign_up, use_code, with_server }

test "the founder's guests are advisers, and theirs are supporters" with scenarios {
  with_server(() => {
    ann = found_board("fay").bring_in("ann", favors: 2)
    expect ann.get("").text_at("role") == "adviser"
    expect ann.get("").int_at("favors_per_month") == 2
    expect ann.bring_in("sam").get("").text_at("role") == "supporter"
  })
}

test "a code stops working once it's used, replaced, revoked or two weeks old" with scenarios {
  with_server(() => {
    fay = found_board("fay")
    invitation = fay.invite("ann")
    code = invitation.text_at("code")
    match each(0..4) {
      0 => expect use_code(sign_up("ann"), code).status() == 201
      1 => expect fay.invite("ann").status() == 201
      2 => expect fay.delete("/invitations/{invitation.text_at("id")}").status() == 204
      else => wait(day * 14)
    }

    expect use_code(sign_up("eve"), code).status() == 404
  })
}

test "only the founder has to name her guest, and only the inviter revokes a code" with scenarios {
  with_server(() => {
    (fay, ann, bo) = fay_ann_and_bo()
    nameless = `{"email":"cy@example.test"}`
    expect fay.post("/invitations", nameless).status() == 400
    invitation = ann.post("/invitations", nameless)
    expect invitation.status() == 201

    for other in [fay, bo] {
      expect other.delete("/invitations/{invitation.text_at("id")}").status() == 404
    }

    expect use_code(sign_up("cy"), invitation.text_at("code")).status() == 201
  })
}

test "nobody gets a second seat, or takes over someone else's" with scenarios {
  with_server(() => {
    fay = found_board("fay")
    ann = fay.bring_in("ann")
    expect fay.let_in(ann, "bo").status() == 409
    expect ann.let_in(fay.newcomer("eve"), "fay").status() == 409
  })
}

// ## A supporter becomes an adviser

test "a supporter who accepts the founder's invitation is an adviser, in the same seat"
    with scenarios {
  with_server(() => {
    (fay, ann, _) = fay_ann_and_bo()
    sam = ann.bring_in("sam", favors: 3)
    _ = (sam.knows("pat", at: "Acme"), fay.aim_at("Acme"))
    (before, for_tess) = (fay.get("/members"), sam.invite("tess").text_at("code"))
    code = fay.invite("sam", called: "Samuel").text_at("code")
    expect fay.get("/members").body == before.body and fay.progress() == "no_route"

    reply = use_code(sam.client, code, favors: 2)
    expect reply.status() == 201 and reply.text_at("role") == "adviser"
    (after, id) = (fay.get("/members"), before.text_at("members.3.id"))
    expect after.int_at("members.size") == 4
    expect after.json_at("members.3")
      == `{"id":"ID","role":"adviser","name":"Samuel","favors_per_month":2}`.replace("ID", id)
    expect sam.latest("contact.name") == "pat" and sam.latest("status") == "offered"

    expect use_code(sam.client, code).status() == 404
      and fay.let_in(sam, "sam", called: "Samuel").status() == 409
    expect use_code(sign_up("tess"), for_tess).text_at("role") == "supporter"
  })
}

test "a new adviser keeps his jobs and his yes, and gets no fresh favors" with scenarios {
  with_server(() => {
    (fay, ann, _) = fay_ann_and_bo()
    sam = ann.bring_in("sam", favors: 1)
    _ = (
      sam.knows("pat", at: "Acme"),
      sam.knows("quin", at: "Globex"),
      ann.knows("sam", at: "Initech"),
    )
    for company in ["Acme", "Globex", "Initech"] { _ = fay.aim_at(company) }
    _ = ann.bring_a_yes()
    expect sam.latest("contact.name") == "pat"
    expect sam.pass_job(sam.latest("id")).status() == 200

    jobs = sam.get("/jobs").body
    expect fay.let_in(sam, "sam", favors: 1, called: "Samuel").status() == 201
    expect sam.get("/jobs").body == jobs
    expect fay.outcomes() == ["no_route", "waiting", "reached sam through ann"]
  })
}

test "an approach to a new adviser stops, and his late no still closes his routes" with scenarios {
  with_server(() => {
    (fay, ann, _) = fay_ann_and_bo()
    sam = ann.bring_in("sam", favors: 3)
    _ = (ann.knows("sam", at: "Acme"), sam.knows("pat", at: "Globex"), fay.aim_at("Acme"))
    id = ann.claim_latest()
    expect fay.let_in(sam, "sam", called: "Samuel").status() == 201
    expect ann.latest("status") == "called_off" and fay.progress() == "no_route"
    _ = fay.aim_at("Globex")
    expect sam.latest("contact.name") == "pat" and sam.latest("status") == "offered"

    expect ann.report(id, "refused").status() == 200
    expect sam.get("/jobs").int_at("items.size") == 0 and fay.progress() == "no_route no_route"
    members = fay.get("/members")
    expect members.text_at("members.3.role") == "adviser"
    expect members.text_at("members.3.name") == "Samuel"
  })
}

test "an offer to approach a new adviser is withdrawn, and his earlier no stands" with scenarios {
  with_server(() => {
    (fay, ann, _) = fay_ann_and_bo()
    sam = ann.bring_in("sam", favors: 3)
    _ = (ann.knows("sam"), sam.knows("pat", at: "Acme"), fay.aim_at("Acme"))
    has_refused = each(false, true)
    if has_refused { _ = ann.finish_job("refused") }

    expect fay.let_in(sam, "sam", called: "Samuel").status() == 201
      and not ann.get("/jobs").contains("offered")
    expect sam.get("/jobs").int_at("items.size") == if has_refused { 0 } else { 1 }
  })
}

test "an adviser who leaves takes the founder's name for him, but not the one in his own yes"
    with scenarios {
  with_server(() => {
    (fay, ann, _) = fay_ann_and_bo()
    sam = ann.bring_in("sam", favors: 3)
    _ = (ann.knows("sam", called: "Sammy"), sam.knows("pat", at: "Acme"), fay.aim_at("Acme"))
    (has_agreed, name) = each((false, "someone unnamed"), (true, "Sammy"))
    if has_agreed { _ = ann.bring_a_yes() }

    expect fay.let_in(sam, "sam", called: "Samuel").status() == 201
    _ = sam.bring_a_yes()
    expect fay.outcomes() == ["reached pat through Samuel"]

    expect sam.delete("/seat").status() == 204
    expect fay.outcomes() == ["reached pat through {name}"]
  })
}

test "no other code changes a seat that's in use" with scenarios {
  with_server(() => {
    (fay, ann, bo) = fay_ann_and_bo()
    (sam, tess, eve) = (ann.bring_in("sam"), ann.bring_in("tess"), sign_up("eve"))
    for_sam = fay.invite("sam").text_at("code")
    attempts = [
      (bo.client, for_sam),
      (eve, for_sam),
      (tess.client, for_sam),
      (sam.client, fay.invite("unused").text_at("code")),
      (sam.client, bo.invite("sam").text_at("code")),
      (sam.client, sam.invite("sam").text_at("code")),
      (ann.client, fay.invite("ann", called: "Annie").text_at("code")),
      (fay.client, fay.invite("fay").text_at("code")),
    ]

    before = stored_rows("seats") + stored_rows("invitations")
    for (client, code) in attempts { expect use_code(client, code).status() == 409 }
    expect stored_rows("seats") + stored_rows("invitations") == before
    expect use_code(sam.client, for_sam).status() == 201
  })
}

test "whatever the order of a promotion and a claim, nobody is left approaching the adviser"
    with scenarios {
  with_server(() => {
    (fay, ann, _) = fay_ann_and_bo()
    sam = ann.bring_in("sam")
    _ = (ann.knows("sam", at: "Acme"), fay.aim_at("Acme"))
    (id, code) = (ann.latest("id"), fay.invite("sam").text_at("code"))
    replies = simulate(only: [], () => tasks.map_index(3, i => {
      if i == 0 { ann.claim_job(id) } else { use_code(sam.client, code) }
    }))

    expect replies[1..].map(reply => reply.status()).sorted() == [201, 404]
    if replies[0].status() == 200 {
      expect ann.latest("status") == "called_off"
    } else {
      expect replies[0].status() == 404 and ann.get("/jobs").int_at("items.size") == 0
    }
  })
}
