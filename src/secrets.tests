// Each test plays a scene in two worlds that differ only in a secret, and fails if anyone outside
// it is sent anything different, by any route.
import server/scenarios { Reply, anonymous }
import server/two_worlds
import ./scenes { Seated, aside_routes, fay_ann_and_bo, found_board, unnamed, with_server }

// two_worlds can't make up these two requests for itself.
fn try_to_pass(outsiders: [Seated], job: Str) {
  for outsider in outsiders { _ = outsider.pass_job(job) }
}

fn expect_only_founder_removes(founder: Seated, outsider: Seated, name: Str) {
  id = founder.member_id(name)
  expect outsider.remove_id(id).status() == 403 and founder.remove_id(id).status() == 204
}

test "nobody else can tell who a supporter is, if they haven't agreed" with scenarios {
  set_time_limit(20m)
  refuses = each(false, true)
  two_worlds.run(with_server, worlds => {
    fay = found_board("fay")
    (ann, bo, supporter) = (fay.bring_in("ann"), fay.bring_in("bo"), fay.newcomer("supporter"))
    _ = fay.aim_at("Acme")
    _ = worlds.secretly_either(
      owner: ann.client,
      outsiders: [fay.client, bo.client],
      () => bring_in_as(ann, supporter, "samira"),
      () => bring_in_as(ann, supporter, "tessa"),
    )

    expect fay.get("/targets").int_at("targets.0.hops_left") == 2
    id = ann.claim_latest()
    if refuses {
      for answer in ["silent", "refused"] {
        expect ann.report(id, answer).status() == 200
        _ = fay.founders_replies()
      }
    }

    try_to_pass([fay, bo], id)
    fay.try_aside_routes([bo], id)
    expect_only_founder_removes(fay, bo, unnamed)
  }, except: aside_routes)
}

// The supporter stays. His going would end the invitation, which README.md lists as a way to guess.
test "the founder can't tell whether the address that she has invited is a supporter's"
    with scenarios {
  set_time_limit(20m)
  two_worlds.run(with_server, worlds => {
    fay = found_board("fay")
    (ann, bo, supporter) = (fay.bring_in("ann"), fay.bring_in("bo"), fay.newcomer("supporter"))
    _ = fay.aim_at("Acme")
    _ = worlds.secretly_either(
      owner: ann.client,
      outsiders: [fay.client],
      () => bring_in_as(ann, supporter, "samira"),
      () => bring_in_as(ann, supporter, "tessa"),
    )

    expect fay.invite("samira").status() == 201
    _ = fay.founders_replies()
    try_to_pass([fay], ann.claim_latest())
    fay.try_aside_routes([], ann.latest("id"))
    expect_only_founder_removes(fay, bo, "bo")
  }, except: aside_routes)
}

// The supporter joins under this name's address, and lists someone at Acme.
fn bring_in_as(inviter: Seated, supporter: Seated, name: Str) -> Reply {
  expect inviter.let_in(supporter, name, favors: 5).status() == 201
  _ = supporter.knows("{name}-friend", at: "Acme")
  inviter.save_contact(name)
}

test "a yes shows neither a contact's address nor who refuses the next hop" with scenarios {
  set_time_limit(20m)
  two_worlds.run(with_server, worlds => {
    fay = found_board("fay")
    (ann, bo) = (fay.bring_in("ann"), fay.bring_in("bo"))
    sam = ann.bring_in("sam")
    _ = (ann.knows("sam"), fay.aim_at("Acme"))
    _ = worlds.secretly_either(
      owner: sam.client,
      outsiders: [fay.client, ann.client, bo.client],
      () => list_two(sam, "pat", "raj"),
      () => list_two(sam, "quin", "rajiv"),
    )

    for (member, answer) in [(ann, "agreed"), (sam, "refused"), (sam, "agreed")] {
      _ = member.finish_job(answer)
      _ = fay.founders_replies()
    }

    expect fay.outcomes() == ["reached Raj through sam"]
    try_to_pass([fay, ann, bo], sam.latest("id"))
    jobs = sam.get("/jobs")
    for job in [jobs.text_at("items.0.id"), jobs.text_at("items.1.id"), ann.latest("id")] {
      fay.try_aside_routes([ann, bo], job)
    }

    expect_only_founder_removes(fay, bo, "sam")
  }, except: aside_routes)
}

fn list_two(member: Seated, first: Str, second: Str) -> Reply {
  _ = member.knows(first, at: "Acme", warmth: "close")
  member.save_contact(second, at: "Acme", called: "Raj")
}

// Returns Fay and her advisers Ann, Bo and Cy. Ann has claimed the job for Pat at Acme.
fn pat_is_approached() -> (Seated, Seated, Seated, Seated) {
  fay = found_board("fay")
  (ann, bo, cy) = (fay.bring_in("ann"), fay.bring_in("bo"), fay.bring_in("cy"))
  _ = (ann.knows("pat", at: "Acme"), fay.aim_at("Acme"), fay.aim_at("Globex"), ann.claim_latest())
  (fay, ann, bo, cy)
}

fn report_yes(member: Seated) {
  expect member.report(member.latest("id"), "agreed").status() == 200
}

test "nobody else can tell that Bo also lists someone who agreed" with scenarios {
  set_time_limit(20m)
  is_after_yes = each(false, true)
  two_worlds.run(with_server, worlds => {
    (fay, ann, bo, _) = pat_is_approached()
    if is_after_yes { report_yes(ann) }
    _ = worlds.secretly(
      owner: bo.client,
      outsiders: [fay.client, ann.client],
      () => bo.save_contact("pat", at: "Acme", called: "Patricia"),
    )

    if not is_after_yes { report_yes(ann) }
    _ = (fay.founders_replies(), bo.get("/contacts"))
    try_to_pass([fay, ann], ann.latest("id"))
    fay.try_aside_routes([ann], ann.latest("id"))
    expect_only_founder_removes(fay, ann, "bo")
  }, except: aside_routes)
}

// Removing Bo would show it, which README.md lists as a limit.
test "nobody else can tell whose entry makes a yes reach a second company" with scenarios {
  set_time_limit(20m)
  is_after_yes = each(false, true)
  two_worlds.run(
    with_server,
    worlds => {
      (fay, ann, bo, cy) = pat_is_approached()
      if is_after_yes { report_yes(ann) }
      _ = worlds.secretly_either(
        owner: bo.client,
        outsiders: [fay.client, ann.client],
        () => bo.save_contact("pat", at: "Globex", called: "Patricia"),
        () => cy.save_contact("pat", at: "GLOBEX", warmth: "cool", called: "Trish"),
      )

      if not is_after_yes { report_yes(ann) }
      expect fay.outcomes() == ["reached pat through ann", "reached pat through ann"]
      try_to_pass([fay, ann], ann.latest("id"))
      fay.try_aside_routes([ann], ann.latest("id"))
    },
    except: aside_routes + ["DELETE /boards/:board/members/:id"],
  )
}

// Varying the target's departments would show it, which README.md lists as a limit.
test "nobody else can tell an entry's department, even after a yes" with scenarios {
  set_time_limit(20m)
  two_worlds.run(
    with_server,
    worlds => {
      (fay, ann, bo) = fay_ann_and_bo()
      _ = fay.aim_at("Acme", ["finance", "legal"])
      _ = worlds.secretly_either(
        owner: ann.client,
        outsiders: [fay.client, bo.client],
        () => ann.save_contact("pat", at: "Acme", department: "finance"),
        () => ann.save_contact("pat", at: "Acme", department: "legal"),
      )

      id = ann.bring_a_yes()
      expect fay.progress() == "reached"
      try_to_pass([fay, bo], id)
      fay.try_aside_routes([bo], id)
      expect_only_founder_removes(fay, bo, "bo")
    },
    except: aside_routes + ["PUT /boards/:board/targets/:id"],
  )
}

test "correcting an entry doesn't show whether someone else lists that person" with scenarios {
  is_claimed = each(false, true)
  with_server(() => {
    fay = found_board("fay")
    _ = fay.bring_in("bo", favors: 0).knows("pat", at: "Acme")
    _ = (fay.set_favors(2), fay.aim_at("Acme"))
    for guess in ["quin", "pat"] {
      _ = fay.knows(guess, at: "Acme")
      if is_claimed { _ = fay.claim_latest() }
      _ = fay.knows(guess, at: none)
      expect fay.progress() == "no_route" and not fay.get("/jobs").contains("offered")
    }
  })
}
