// Tests of the server as a whole: races, failures, and every route as the wrong caller.
import json
import tasks
import server/access_test { Customer }
import server/request_search
import server/scenarios { anonymous }
import server/two_worlds
import ./scenes { Seated, aside_routes, found_board, two_ways_to_pat, with_server }

test "members who list the same person at once get one job between them" with scenarios {
  with_server(() => {
    fay = found_board("fay")
    advisers = ["ann", "bo", "cy"].map(name => fay.bring_in(name))
    for i in 0..3 { _ = fay.aim_at("C{i}") }
    _ = simulate(only: [], () => tasks.map_index(3, i => advisers[i].knows("pat", at: "C{i}")))
    expect advisers.map(adviser => adviser.get("/jobs").int_at("items.size")).sum() == 1
  })
}

test "targets that are added at once don't share a last favor" with scenarios {
  with_server(() => {
    fay = found_board("fay")
    ann = fay.bring_in("ann", favors: 1)
    for i in 0..3 { _ = ann.knows("p{i}", at: "C{i}") }
    _ = simulate(only: [], () => tasks.map_index(3, i => fay.aim_at("C{i}")))
    expect ann.get("/jobs").int_at("items.size") == 1
  })
}

test "whatever fails, a refusal is saved along with the job that follows it" with scenarios {
  with_server(() => {
    (_, ann, bo) = two_ways_to_pat()
    (id, _) = (ann.claim_latest(), bo.knows("quin", at: "Acme", warmth: "cool"))
    reply = simulate(() => ann.report(id, "refused"))

    is_saved = ann.latest("status") == "refused"
    if reply.end is :status(200) { expect is_saved }
    expect bo.get("/jobs").int_at("items.size") == if is_saved { 1 } else { 0 }
    if is_saved { expect bo.latest("contact.name") == "quin" }
  })
}

// A customer is a board. It's left with a job at each stage, and one favor short. Of its jobs 1 and
// 3, `yes_at` has agreed and the other is on offer.
fn set_up_customer(name: Str, yes_at: Int) -> Customer {
  founder = found_board(name)
  (adviser, spare) =
    (founder.bring_in("{name}-adviser", favors: 4), founder.bring_in("{name}-spare"))
  for n in 0..5 {
    _ = adviser.knows("{name}-contact{n}", at: "{name} company {n}")
    target = founder.aim_at("{name} company {n}")
    match n {
      0 => _ = adviser.pass_latest()
      2 => _ = adviser.claim_latest()
      _ if n == yes_at => {
        step = adviser.bring_a_yes()
        _ = (founder.set_aside(target, step), founder.bring_back(target, step))
        _ = founder.put("/targets/{target}", json.object().put("ask", "{name}'s ask").finish())
      }
      else => {}
    }
  }

  _ = (
    founder.knows("{name}-friend"),
    founder.invite("{name}-guest"),
    founder.bring_in("{name}-gone"),
  )
  _ = founder.remove("{name}-gone")
  expect founder.bring_in("{name}-deleted").delete_account().status() == 204
  spare_id = founder.member_id("{name}-spare")
  removal = founder.client.new_request("DELETE", "/boards/{founder.board}/members/{spare_id}", "")
  Customer {
    people: [founder.client, adviser.client],
    leavers: [(spare.client, removal)],
    refused: [
      (adviser.client, "/boards/:board/targets/*"),
      (adviser.client, "/boards/:board/steps/*"),
      (adviser.client, "/boards/:board/members/*"),
    ],
  }
}

test "each route keeps boards apart" with scenarios {
  set_time_limit(5m)

  // Unless the newest job is the yes, it makes one of its own, which a new server doesn't have.
  access_test.run(with_server, name => set_up_customer(name, yes_at: 3), [
    :shared_input("POST /invitations/accept", "code"),
  ])
}

test "no sequence of requests breaks a rule" (seed: request_search.Seed) with scenarios {
  set_time_limit(5m)

  // This takes twice as long unless the newest job is the offer.
  request_search.run(with_server, seed, name => set_up_customer(name, yes_at: 1))
}

test "nobody else can tell whom Ann is approaching" with scenarios {
  set_time_limit(5m)
  two_worlds.run(with_server, worlds => {
    fay = found_board("fay")
    (ann, bo) = (fay.bring_in("ann"), fay.bring_in("bo"))
    _ = fay.aim_at("Acme")
    _ = worlds.secretly_either(
      owner: ann.client,
      outsiders: [fay.client, bo.client, anonymous()],
      () => ann.post(
        "/contacts",
        `{"name":"Pat","email":"pat@acme.test","company":"Acme","warmth":"close"}`,
      ),
      () => ann.post(
        "/contacts",
        `{"name":"Quin","email":"quin@acme.test","company":"Acme","warmth":"cool"}`,
      ),
    )
    id = ann.claim_latest()
    fay.try_aside_routes([bo], id)
    anns_id = fay.member_id("ann")
    for outsider in [bo, fay] {
      _ = (outsider.get("/members"), outsider.pass_job(id), outsider.remove_id(anns_id))
    }

    _ = Seated { ..fay, client: anonymous() }.remove_id(anns_id)
  }, except: aside_routes)
}
