import json
import server/scenarios
import ./scenes { Seated, fay_ann_and_bo, found_board, with_server }

test "a target follows the members' contacts and favors" with scenarios {
  with_server(() => {
    fay = found_board("fay")
    ann = fay.bring_in("ann")
    _ = fay.aim_at("Acme")
    expect fay.progress() == "no_route"
    pat = ann.knows("pat", at: " ACME")
    expect fay.progress() == "under_way"
    expect ann.set_favors(0).status() == 200 and fay.progress() == "no_route"
    expect ann.set_favors(1).status() == 200 and fay.progress() == "under_way"
    expect ann.knows("pat", at: "Globex") == pat and fay.progress() == "no_route"
    expect ann.knows("pat", at: "Acme") == pat and fay.progress() == "under_way"
    expect ann.delete("/contacts/{pat}").status() == 204 and fay.progress() == "no_route"
  })
}

test "dropping a target frees its favor for the next" with scenarios {
  with_server(() => {
    fay = found_board("fay")
    ann = fay.bring_in("ann", favors: 1)
    _ = (ann.knows("pat", at: "Acme"), ann.knows("quin", at: "Globex"))
    (acme, _) = (fay.aim_at("Acme"), fay.aim_at("Globex"))
    expect fay.progress() == "under_way waiting"
    expect fay.delete("/targets/{acme}").status() == 204
    expect fay.progress() == "under_way"
  })
}

test "targets are the founder's alone, and she has one for each company" with scenarios {
  with_server(() => {
    fay = found_board("fay")
    (ann, acme) = (fay.bring_in("ann"), fay.aim_at("Acme"))
    expect fay.post("/targets", `{"company":"acme"}`).status() == 409
    expect ann.post("/targets", `{"company":"Globex"}`).status() == 403
    expect ann.delete("/targets/{acme}").status() == 403
    expect ann.get("/targets").status() == 403
    expect ann.get("/targets/{acme}/steps").status() == 403
  })
}

test "a target that's added twice under one idempotency key gets the first reply" with scenarios {
  with_server(() => {
    (fay, _, _) = fay_ann_and_bo()
    replies = ["first-key", "first-key", "second-key"].map(key => {
      with_key = Seated { ..fay, client: fay.client.with_header("idempotency-key", key) }
      with_key.post("/targets", `{"company":"Acme"}`)
    })

    expect replies.map(reply => reply.status()) == [201, 201, 409]
    expect replies[1].body == replies[0].body and replies[2].text_at("error") == "already_target"
    expect fay.get("/targets").int_at("targets.size") == 1
  })
}

test "a Turkish company is the same in capitals, and is shown as it was written" with scenarios {
  with_server(() => {
    fay = found_board("fay")
    ann = fay.bring_in("ann", favors: 3)
    _ = (ann.knows("pat", at: "Yapı Kredi"), ann.knows("quin", at: "İş Bankası"))
    _ = fay.aim_at("YAPI KREDİ")
    expect ann.jobs() == ["offered pat"]
    expect ann.latest("target") == "YAPI KREDİ" and ann.latest("contact.company") == "Yapı Kredi"

    for company in ["Yapı Kredi", "YAPI KREDI", "yapi kredi"] {
      reply = fay.post("/targets", json.object().put("company", company).finish())
      expect reply.status() == 409 and reply.text_at("error") == "already_target"
    }

    _ = (fay.aim_at("Is Bankasi"), fay.aim_at("İŞ BANKASI"))
    expect fay.progress() == "under_way no_route under_way"
    expect ann.jobs() == ["offered quin", "offered pat"]
  })
}
