// The founder goes on knowing an adviser who has gone.
import server/scenarios { day, kill, start, wait }
import ./scenes { fay_ann_and_bo, found_board, skip_ahead, with_server }

type Going = leaves | is_removed | deletes_account

test "nobody is sent to an adviser who has gone, but a supporter may still be approached"
    with scenarios {
  with_server(() => {
    (fay, ann, bo) = fay_ann_and_bo()
    sam = ann.bring_in("sam", favors: 3)
    _ = (ann.knows("bo", at: "Acme"), fay.aim_at("Acme"))
    reply = match each(Going.all) {
      :leaves => bo.delete("/seat")
      :is_removed => fay.remove("bo")
      :deletes_account => bo.delete_account()
    }

    wait(5s)
    expect reply.status() == 204 and fay.get("/members").int_at("members.size") == 3
    expect fay.progress() == "no_route" and ann.jobs() == []

    kill()
    start([])
    expect ann.delete("/contacts/{ann.knows("bo")}").status() == 204
    _ = ann.knows("BO", at: "Acme")
    expect fay.progress() == "no_route" and ann.jobs() == []

    expect sam.delete("/seat").status() == 204
    _ = (ann.knows("sam", at: "Globex"), fay.aim_at("Globex"))
    expect ann.jobs() == ["offered sam"]
  })
}

test "a former adviser who returns as a supporter is offered nothing until he's one again"
    with scenarios {
  with_server(() => {
    (fay, ann, bo) = fay_ann_and_bo()
    _ = ann.knows("bo", at: none)
    expect bo.delete("/seat").status() == 204 and ann.let_in(bo, "bo").status() == 201
    _ = (bo.knows("pat", at: "Acme"), fay.aim_at("Acme"))
    expect fay.progress() == "no_route" and ann.jobs() == [] and bo.jobs() == []
    members = fay.get("/members")
    expect members.text_at("members.2.role") == "supporter"
    expect not members.json_at("members.2").contains(`"name"`)

    expect fay.let_in(bo, "bo").status() == 201 and bo.jobs() == ["offered pat"]
  })
}

test "a former adviser whose own yes stands is offered jobs as a supporter" with scenarios {
  with_server(() => {
    (fay, ann, _) = fay_ann_and_bo()
    sam = ann.bring_in("sam", favors: 3)
    _ = (ann.knows("sam", at: "Initech"), fay.aim_at("Initech"))
    step = ann.bring_a_yes()
    expect fay.let_in(sam, "sam").status() == 201 and sam.delete("/seat").status() == 204

    expect ann.let_in(sam, "sam").text_at("role") == "supporter"
    _ = (sam.knows("pat", at: "Acme"), fay.aim_at("Acme"))
    expect sam.jobs() == ["offered pat"]
    expect fay.refuse(step).status() == 200 and sam.jobs() == []
  })
}

test "a job for someone who has since been an adviser can't be claimed late" with scenarios {
  with_server(() => {
    (fay, ann, _) = fay_ann_and_bo()
    _ = (ann.knows("pat", at: "Acme"), fay.aim_at("Acme"))
    job = ann.pass_latest()
    expect fay.bring_in("pat").delete("/seat").status() == 204
    expect ann.claim_job(job).status() == 409
  })
}

test "neither an unused invitation nor another board's makes a person known" with scenarios {
  with_server(() => {
    (fay, ann, _) = fay_ann_and_bo()
    expect fay.invite("pat").status() == 201
    expect found_board("gus").bring_in("pat").delete("/seat").status() == 204
    skip_ahead(day * each(0, 15))
    _ = (ann.knows("pat", at: "Acme"), fay.aim_at("Acme"))
    expect ann.jobs() == ["offered pat"]
  })
}
