// Starts the server on data folders that earlier builds wrote in a scene.
import server/scenarios {
  anonymous, becomes_true, day, hour, kill, move_clock, set_disk_fault, start, stored_rows,
}
import ./main
import ./scenes { Seated, log_in }

// This is from the first release (commit f8393b5).
//
// It has two boards with the same story, one of Fay and Ann, and one of "fay2" and "ann2". Pat
// agreed at Acme and was then moved to Globex, where Ann still has an offer for Quin, since that
// release didn't count the yes there. Raj at Initech has refused, and Ann has claimed Sue at Hooli.
const first_release = embed "../golden/first_release/"

// This is from commit c064fe5. On the sixteenth day the supporter Sam agreed to Bo, and Ann then
// reported his no on her older job.
const no_after_yes = embed "../golden/no_after_yes/"

// This is from commit 6e203ce. Ann reported Pat's yes for Acme and deleted her entry, and Bo has
// been offered Quin at Globex.
const before_departments = embed "../golden/before_departments/"

// This is from commit a9fdc9b. Ann passed on Pat at Acme, and three days later Bo's offer for Quin
// at Globex lapsed.
const before_late_claims = embed "../golden/before_late_claims/"

fn with_old_data(folder: [(Str, [u8])], scene: fn()) {
  paths = folder.map(((name, _)) => "data/{name}")
  files = List.filled_by(paths.size, i => (paths[i][..], folder[i].1[..]))
  scenarios.run(main.main, autostart: false, files: files, () => {
    move_clock(hour)  // It's still the same day, so no timer is due.
    scene()
  })
}

fn returning(name: Str) -> Seated {
  client = log_in(name, "{name} password")
  Seated { board: client.get("/boards").text_at("boards.0.id"), client }
}

test "the first release's boards are planned again before the server listens" with scenarios {
  with_old_data(first_release, () => {
    // The timer would plan them too, but on a slow disk it can't have finished yet.
    set_disk_fault(:slow(1s))
    start([])
    expect becomes_true(1m, () => anonymous().get("/healthz").end is :status(200))
    expect stored_rows("targets").count(row => row.value.contains("reached")) == 4
  })
}

test "the first release's answers and jobs still count" with scenarios {
  with_old_data(first_release, () => {
    start([])
    if each(false, true) {
      kill()
      start([])
    }

    for suffix in ["", "2"] {
      (fay, ann) = (returning("fay{suffix}"), returning("ann{suffix}"))
      by_pat = "reached pat through ann{suffix}"
      _ = ann.knows("raj", at: "Initech")
      expect fay.outcomes() == [by_pat, by_pat, "no_route", "under_way"]
      expect not ann.get("/jobs").contains("quin")
      expect fay.look_in(fay.get("/targets").text_at("targets.0.id"), ["unknown"]) == "reached"

      expect ann.report(ann.latest("id"), "agreed").status() == 200
      expect fay.outcomes()[3] == "reached sue through ann{suffix}"
    }
  })
}

test "a no that an earlier build saved takes back the yes on another job" with scenarios {
  with_old_data(no_after_yes, () => {
    move_clock(day * 15)
    start([])
    (fay, bo) = (returning("fay"), returning("bo"))
    expect fay.progress() == "no_route"
    expect fay.steps(fay.get("/targets").text_at("targets.0.id")) == ["refused", "refused"]
    expect not fay.founders_replies().any(reply => reply.contains("sam"))
    expect bo.latest("status") == "refused"
  })
}

test "what was saved before departments keeps its status, and is in the unknown one"
    with scenarios {
  with_old_data(before_departments, () => {
    start([])
    (fay, bo) = (returning("fay"), returning("bo"))
    if each(false, true) { expect bo.set_favors(3).status() == 200 }  // This plans the board again.
    expect fay.outcomes() == ["reached pat through ann", "under_way"]
    expect bo.latest("id") == "0668a13e0ad2c1df8ecc8b981ec4933a"
      and bo.latest("status") == "offered"
    expect bo.latest("contact.department") == "unknown"

    targets = fay.get("/targets")
    expect targets.json_at("targets.0.departments") == "[]"
    acme = targets.text_at("targets.0.id")
    expect fay.look_in(acme, ["unknown"]) == "reached"
      and fay.look_in(acme, ["finance"]) == "no_route"
    _ = bo.knows("pat", at: "Acme", department: "finance")
    expect fay.progress() == "reached under_way"
  })
}

test "a saved pass or lapse can be claimed late, for 14 days from when it was saved"
    with scenarios {
  with_old_data(before_late_claims, () => {
    (days, replies, progress) =
      each((13, [200, 200], "under_way under_way"), (14, [409, 200], "no_route under_way"))

    move_clock(day * days)
    start([])
    members = [returning("ann"), returning("bo")]
    expect members.map(it => it.latest("status")) == ["passed", "lapsed"]
    expect members.map(it => it.take_on(it.latest("id")).status()) == replies
    expect returning("fay").progress() == progress
  })
}
