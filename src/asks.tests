// The note that tells introducers what the founder wants.
import json
import server/scenarios { hour, day }
import ./scenes { Seated, fay_ann_and_bo, skip_ahead, two_ways_to_pat, with_server }

fn with_ask(ask: Str) -> Text { json.object().put("ask", ask).finish() }

fn shows_an_ask(member: Seated) -> Bool { member.get("/jobs").body.contains(`"ask"`) }

test "the member who can reach the right department is told what the founder wants" with scenarios {
  with_server(() => {
    (fay, ann, bo) = fay_ann_and_bo()
    _ = ann.knows("pat", at: "Acme", warmth: "close", department: "marketing")
    _ = bo.knows("quin", at: "Acme", warmth: "cool", department: "finance")
    expect bo.save_contact("raj", at: "Acme").text_at("department") == "unknown"
    added = fay.post(
      "/targets",
      `{"company":"Acme","departments":["finance"],"ask":"Twenty minutes on invoices"}`,
    )
    expect added.text_at("ask") == "Twenty minutes on invoices"
    expect ann.jobs() == [] and bo.jobs() == ["offered quin"]
    expect bo.latest("ask") == "Twenty minutes on invoices"

    (acme, job) = (added.text_at("id"), bo.latest("id"))
    expect fay.put("/targets/{acme}", `{"departments":["finance"],"ask":"Ten"}`).text_at("ask")
      == "Ten"
    expect bo.latest("id") == job and bo.latest("ask") == "Ten"
    expect not bo.pass_job(job).body.contains(`"ask"`) and not shows_an_ask(bo)
    expect fay.progress() == "no_route"

    changed = fay.put("/targets/{acme}", `{"departments":["unknown","finance","finance"]}`)
    expect changed.text_at("id") == acme
      and changed.json_at("departments") == `["finance","unknown"]`
    expect not changed.body.contains(`"ask"`) and changed.json_at("set_aside") == "[]"
    expect bo.jobs() == ["offered raj", "passed quin"] and not shows_an_ask(bo)
  })
}

test "an ask has 1 to 1,000 characters" with scenarios {
  with_server(() => {
    (fay, ann, _) = two_ways_to_pat()
    path = "/targets/{fay.first_target()}"
    for ask in ["?", "𝒜".repeat(1_000)] {
      expect fay.put(path, with_ask(ask)).status() == 200 and ann.latest("ask") == ask
    }

    for ask in ["", "x".repeat(1_001)] {
      expect fay.put(path, with_ask(ask)).status() == 400
      new = json.object().put("company", "Globex").put("ask", ask).finish()
      expect fay.post("/targets", new).status() == 400
    }
  })
}

test "a claimed job shows the ask of whichever target its company has now" with scenarios {
  with_server(() => {
    (fay, ann, _) = two_ways_to_pat()
    (path, job) = ("/targets/{fay.first_target()}", ann.claim_latest())
    expect fay.put(path, `{"departments":["hr"],"ask":"Hiring"}`).text_at("status") == "no_route"
    expect ann.latest("ask") == "Hiring"
    expect fay.delete(path).status() == 204 and not shows_an_ask(ann)

    expect fay.post("/targets", `{"company":" ACME","ask":"A demo"}`).status() == 201
    expect ann.latest("id") == job and ann.latest("ask") == "A demo"
    expect ann.report(job, "agreed").status() == 200 and not shows_an_ask(ann)
  })
}

test "changing only the ask makes no offer, even if a rest has ended since midnight"
    with scenarios {
  with_server(() => {
    (fay, ann, bo) = two_ways_to_pat()
    acme = fay.first_target()
    _ = ann.finish_job("silent")
    skip_ahead(day * 14 - hour)
    skip_ahead(hour * 2)
    expect fay.put("/targets/{acme}", with_ask("A demo")).text_at("status") == "waiting"
    expect bo.jobs() == []
    expect fay.look_in(acme, ["unknown"]) == "under_way" and bo.jobs() == ["offered pat"]
  })
}
