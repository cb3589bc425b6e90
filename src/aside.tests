// Going on with a target after a yes that was no help.
import tasks
import server/scenarios { day, hour, kill, start, stored_rows }
import ./scenes { Seated, fay_ann_and_bo, found_board, skip_ahead, two_ways_to_pat, with_server }

test "a yes that's set aside stops counting for that target alone, until it's undone"
    with scenarios {
  with_server(() => {
    (fay, ann, bo) = fay_ann_and_bo()
    _ = ann.knows("pat", at: "Acme", warmth: "close")
    _ = (bo.knows("quin", at: "Acme"), bo.knows("pat", at: "Globex"))
    (acme, _) = (fay.aim_at("Acme"), fay.aim_at("Globex"))
    step = ann.bring_a_yes()
    expect fay.progress() == "reached reached"

    (anns_jobs, shown) = (ann.get("/jobs").body, fay.get("/targets").json_at("targets.0.step"))
    reply = fay.set_aside(acme, step)
    expect reply.status() == 200 and reply.json_at("set_aside") == "[{shown}]"
    expect reply.text_at("set_aside.0.id") == step and reply.text_at("set_aside.0.contact") == "pat"
    expect reply.text_at("set_aside.0.introducer") == "ann"
    expect fay.outcomes() == ["under_way", "reached pat through ann"]
    expect bo.jobs() == ["offered quin"] and ann.get("/jobs").body == anns_jobs

    jobs = stored_rows("jobs")
    expect fay.set_aside(acme, step).body == reply.body
    kill()
    start([])
    expect fay.get("/targets").json_at("targets.0") == reply.body
    expect fay.put("/targets/{acme}", `{"ask":"A demo"}`).json_at("set_aside") == "[{shown}]"
    expect fay.progress() == "under_way reached" and stored_rows("jobs") == jobs

    for _ in 0..2 {
      undone = fay.bring_back(acme, step)
      expect undone.status() == 200 and undone.text_at("status") == "reached"
      expect undone.json_at("set_aside") == "[]" and bo.jobs() == []
    }
  })
}

test "a supporter who is set aside still introduces others, until he refuses" with scenarios {
  with_server(() => {
    (fay, ann, _) = fay_ann_and_bo()
    sam = ann.bring_in("sam", favors: 3)
    _ = ann.knows("sam", at: "Acme", department: "engineering")
    _ = sam.knows("pat", at: "Acme", department: "finance")
    acme = fay.aim_at("Acme", ["finance"])
    expect ann.jobs() == ["offered sam"] and fay.get("/targets").int_at("targets.0.hops_left") == 2
    step = ann.bring_a_yes()
    expect fay.progress() == "under_way" and sam.jobs() == ["offered pat"]

    expect fay.look_in(acme, []) == "reached"
    expect fay.outcomes() == ["reached sam through ann"] and sam.jobs() == []
    expect fay.set_aside(acme, step).status() == 200 and sam.jobs() == ["offered pat"]
    expect fay.get("/members").contains("sam")

    expect fay.refuse(step).status() == 200
    expect fay.progress() == "no_route" and fay.ids_set_aside() == []
    expect not fay.founders_replies().any(reply => reply.contains("sam"))
  })
}

test "only the founder sets a step aside, only a yes, and only while the target lasts"
    with scenarios {
  with_server(() => {
    (fay, ann, bo) = fay_ann_and_bo()
    (_, acme) = (ann.knows("pat", at: "Acme"), fay.aim_at("Acme"))
    (job, not_found) = (ann.claim_latest(), fay.set_aside(acme, "made-up"))
    for reply in [
      fay.set_aside(acme, job),
      fay.bring_back(acme, job),
      fay.bring_back(acme, "made-up"),
    ] {
      expect reply.status() == 404 and reply.body == not_found.body
    }

    expect ann.report(job, "agreed").status() == 200
    expect bo.put("/targets/{acme}", `{}`).status() == 403
    expect bo.set_aside(acme, job).status() == 403 and bo.bring_back(acme, job).status() == 403
    gus = found_board("gus")
    expect gus.set_aside(gus.aim_at("Acme"), job).body == not_found.body
    expect fay.set_aside(acme, job).text_at("status") == "no_route"

    expect fay.delete("/targets/{acme}").status() == 204
      and fay.set_aside(acme, job).status() == 404
    again = fay.aim_at("Acme")
    expect fay.progress() == "reached"

    expect fay.set_aside(again, job).status() == 200 and ann.report(job, "refused").status() == 200
    expect fay.set_aside(again, job).body == not_found.body
    expect fay.bring_back(again, job).body == not_found.body
  })
}

test "setting one yes aside covers all of that person's, whatever entries change" with scenarios {
  with_server(() => {
    (fay, ann, bo) = two_ways_to_pat()
    (acme, first) = (fay.first_target(), ann.finish_job("silent"))
    _ = (ann.knows("quin", at: "Globex"), fay.aim_at("Globex"))
    second = ann.bring_a_yes()
    skip_ahead(day * 15)
    third = bo.bring_a_yes()
    for step in [third, second] { expect fay.set_aside(acme, step).status() == 200 }
    expect fay.ids_set_aside() == [second, third]

    expect ann.report(first, "agreed").status() == 200
    expect fay.ids_set_aside() == [first, second, third]
    _ = (
      bo.knows("pat", at: "Acme", department: "hr"),
      bo.knows("quin", at: "Acme", department: "hr"),
    )
    expect fay.progress() == "no_route reached" and fay.look_in(acme, ["hr"]) == "no_route"

    expect fay.bring_back(acme, first).text_at("step.id") == first
    expect fay.ids_set_aside() == [second]
  })
}

test "a repeated call makes no offer, even if a rest has ended since midnight" with scenarios {
  with_server(() => {
    (fay, ann, bo) = two_ways_to_pat()
    _ = ann.finish_job("silent")
    (_, globex) = (ann.knows("quin", at: "Globex"), fay.aim_at("Globex"))
    step = ann.bring_a_yes()
    expect fay.set_aside(globex, step).status() == 200
    skip_ahead(day * 14 - hour)
    skip_ahead(hour * 2)
    expect fay.set_aside(globex, step).status() == 200 and bo.jobs() == []
  })
}

// Returns Fay, Ann, the target Acme, and the steps of 21 people there who agreed for other targets.
fn many_yeses_at_acme() -> (Seated, Seated, Text, List<Text>) {
  fay = found_board("fay")
  (ann, bo) = (fay.bring_in("ann", favors: 21), fay.bring_in("bo"))
  var steps = List<Text>()
  for n in 0..21 {
    _ = (ann.knows("p{n}", at: "C{n}"), bo.knows("p{n}", at: "Acme"), fay.aim_at("C{n}"))
    steps.push(ann.bring_a_yes())
  }

  (fay, ann, fay.aim_at("Acme"), steps)
}

test "a target holds 20 people aside, and one who refuses makes room" with scenarios {
  with_server(() => {
    (fay, ann, acme, steps) = many_yeses_at_acme()
    for n in 0..20 {
      expect fay.set_aside(acme, steps[n]).text_at("step.id") == steps[n + 1]
    }

    expect fay.set_aside(acme, steps[20]).status() == 409
    expect fay.set_aside(acme, steps[0]).status() == 200 and fay.ids_set_aside(21) == steps[..20]

    expect ann.report(steps[0], "refused").status() == 200
    expect fay.set_aside(acme, steps[20]).text_at("status") == "no_route"
    expect fay.ids_set_aside(21) == steps[1..]
  })
}

test "calls that come at once lose no change, and don't share the last place" with scenarios {
  set_time_limit(2m)
  with_server(() => {
    (fay, _, acme, steps) = many_yeses_at_acme()
    for step in steps[2..] { expect fay.set_aside(acme, step).status() == 200 }
    replies = simulate(only: [], () => tasks.map_index(3, i => {
      if i < 2 {
        fay.set_aside(acme, steps[i])
      } else {
        fay.put("/targets/{acme}", `{"ask":"A demo"}`)
      }
    }))

    statuses = replies.map(reply => reply.status())
    expect statuses == [200, 409, 200] or statuses == [409, 200, 200]
    expect fay.ids_set_aside(21) == [steps[if statuses[0] == 200 { 0 } else { 1 }]] + steps[2..]
    expect fay.get("/targets").text_at("targets.21.ask") == "A demo"
  })
}

test "a no, a new ask and setting aside may come in any order" with scenarios {
  with_server(() => {
    (fay, ann, _) = two_ways_to_pat()
    (acme, step) = (fay.first_target(), ann.bring_a_yes())
    replies = simulate(only: [], () => tasks.map_index(3, i => match i {
      0 => fay.set_aside(acme, step)
      1 => ann.report(step, "refused")
      else => fay.put("/targets/{acme}", `{"ask":"A demo"}`)
    }))

    statuses = replies.map(reply => reply.status())
    expect statuses == [200, 200, 200] or statuses == [404, 200, 200]
    expect fay.progress() == "no_route" and fay.ids_set_aside() == []
    expect fay.get("/targets").text_at("targets.0.ask") == "A demo"
  })
}
