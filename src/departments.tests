// Who fits a target that asks for some departments, and what changing those does.
import server/scenarios { kill, start }
import ./scenes { fay_ann_and_bo, found_board, with_server }

test "a target shows its departments in order and once each, and takes no other word"
    with scenarios {
  with_server(() => {
    (fay, _, bo) = fay_ann_and_bo()
    added = fay.post("/targets", `{"company":"Acme","departments":["hr","sales","hr"]}`)
    expect added.json_at("departments") == `["sales","hr"]`

    path = "/targets/{added.text_at("id")}"
    for list in [`["Finance"]`, `["finance","support"]`, `"finance"`] {
      expect fay.post("/targets", "\{\"company\":\"Globex\",\"departments\":{list}}").status()
        == 400
      expect fay.put(path, "\{\"departments\":{list}}").status() == 400
    }

    expect fay.put(path, `{"company":"Globex"}`).status() == 400
    expect bo.put(path, `{}`).status() == 403 and fay.put("/targets/made-up", `{}`).status() == 404
    expect fay.get("/targets").json_at("targets") == "[{added.body}]"
    expect fay.put(path, `{}`).json_at("departments") == "[]"
  })
}

test "new departments withdraw an offer, and a claimed job's yes counts once it fits"
    with scenarios {
  with_server(() => {
    (fay, ann, bo) = fay_ann_and_bo()
    _ = ann.knows("pat", at: "Acme", warmth: "close", department: "marketing")
    _ = bo.knows("quin", at: "Acme", department: "finance")
    acme = fay.aim_at("Acme")
    expect ann.jobs() == ["offered pat"]

    expect fay.look_in(acme, ["finance"]) == "under_way"
    expect ann.jobs() == [] and bo.jobs() == ["offered quin"]
    id = bo.claim_latest()
    expect fay.look_in(acme, ["marketing"]) == "under_way"
    expect ann.jobs() == ["offered pat"] and bo.jobs() == ["claimed quin"]

    expect bo.report(id, "agreed").status() == 200 and fay.progress() == "under_way"
    expect fay.look_in(acme, []) == "reached"
    expect fay.outcomes() == ["reached quin through bo"] and ann.jobs() == []
    expect fay.steps(acme) == ["agreed quin through bo with an id"]
  })
}

test "a yes counts for the company and department of one entry, now or at the yes" with scenarios {
  with_server(() => {
    (fay, ann, bo) = fay_ann_and_bo()
    pat = ann.knows("pat", at: "Acme", department: "sales")
    _ = bo.knows("pat", at: "Globex", department: "finance")
    acme = fay.aim_at("Acme")
    _ = ann.bring_a_yes()
    _ = ann.knows("pat", at: "Acme", department: "legal")
    expect fay.look_in(acme, ["sales"]) == "reached" and fay.look_in(acme, ["legal"]) == "reached"
    expect fay.look_in(acme, ["finance"]) == "no_route"

    expect ann.delete("/contacts/{pat}").status() == 204
    kill()
    start([])
    expect fay.look_in(acme, ["legal"]) == "no_route" and fay.look_in(acme, ["sales"]) == "reached"
  })
}

test "a chain lasts only while its last entry fits, whoever else's does" with scenarios {
  with_server(() => {
    fay = found_board("fay")
    ann = fay.bring_in("ann")
    _ = fay.bring_in("bo", favors: 0).knows("pat", at: "Acme", department: "finance")
    _ = (ann.knows("pat", at: "Acme", department: "finance"), fay.aim_at("Acme", ["finance", "hr"]))
    id = ann.latest("id")
    _ = ann.knows("pat", at: "Acme", department: "hr")
    expect ann.latest("id") == id
    _ = ann.knows("pat", at: "Acme", department: "sales")
    expect ann.jobs() == [] and fay.progress() == "no_route"
  })
}

test "a chain to a supporter lasts while another member's entry for him fits" with scenarios {
  with_server(() => {
    (fay, ann, bo) = fay_ann_and_bo()
    _ = (ann.bring_in("sam"), ann.knows("sam", at: "Acme", warmth: "close", department: "sales"))
    _ = (bo.knows("sam", at: "Acme", department: "finance"), fay.aim_at("Acme", ["finance"]))
    id = ann.latest("id")
    expect ann.set_favors(2).status() == 200 and ann.latest("id") == id
    _ = bo.knows("sam", at: "Acme", department: "legal")
    expect ann.jobs() == [] and fay.progress() == "no_route"
  })
}

test "a target that's changed keeps its place in line, and takes no offer away" with scenarios {
  with_server(() => {
    fay = found_board("fay")
    ann = fay.bring_in("ann", favors: 1)
    _ = ann.knows("pat", at: "Acme", department: "finance")
    _ = (ann.knows("quin", at: "Globex"), ann.knows("raj", at: "Initech"))
    (acme, _, _) = (fay.aim_at("Acme", ["legal"]), fay.aim_at("Globex"), fay.aim_at("Initech"))
    id = ann.latest("id")
    expect fay.look_in(acme, ["finance"]) == "waiting"
    expect ann.jobs() == ["offered quin"] and ann.latest("id") == id

    expect ann.set_favors(2).status() == 200 and ann.jobs() == ["offered pat", "offered quin"]
    expect fay.progress() == "under_way under_way waiting"
  })
}
