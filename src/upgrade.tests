// Starts the server on data folders that earlier builds wrote in a scene.
import server/scenarios {
  anonymous, becomes_true, day, hour, kill, move_clock, set_disk_fault, start, stored_rows, wait,
}
import server/saved_state
import ./main
import ./samples { aim_at, board }
import ./scenes { Seated, log_in }
import ./state { Target }

// This is from the first release (commit f8393b5).
//
// It has two boards with the same story, one of Fay and Ann, and one of "fay2" and "ann2". Pat
// agreed at Acme and was then moved to Globex, where Ann still has an offer for Quin, since that
// release didn't count the yes there. Raj at Initech has refused, and Ann has claimed Sue at Hooli.
const first_release = embed "../golden/first_release/"

// This is from commit c064fe5. On the sixteenth day the supporter Sam agreed to Bo, and Ann then
// reported his no on her older job.
const no_after_yes = embed "../golden/no_after_yes/"

// This is from commit 6e203ce. Ann reported Pat's yes for Acme and deleted her entry, and Bo has
// been offered Quin at Globex.
const before_departments = embed "../golden/before_departments/"

// This is from commit a9fdc9b. Ann passed on Pat at Acme, and three days later Bo's offer for Quin
// at Globex lapsed.
const before_late_claims = embed "../golden/before_late_claims/"

// This is from commit 4b71e7c, and has four boards, from "fay" and "ann" to "fay4" and "ann4". On
// the first three, Ann listed Pat at "Yapı Kredi", and Fay targeted "YAPI KREDİ" and then that.
// 1. Ann has the offer.
// 2. Ann reported Pat's yes, and deleted her entry.
// 3. Ann has claimed the job, and Fay also targeted "Yapı Krédi" and "yapi kredi".
// 4. Ann lists Quin at "İş Bankası" and the adviser Bo at Acme. Fay targets "İŞ BANKASI" and Acme.
const before_one_i = embed "../golden/before_one_i/"

fn with_old_data(folder: [(Str, [u8])], scene: fn()) {
  paths = folder.map(((name, _)) => "data/{name}")
  files = List.filled_by(paths.size, i => (paths[i][..], folder[i].1[..]))
  scenarios.run(main.main, autostart: false, files: files, () => {
    move_clock(hour)  // It's still the same day, so no timer is due.
    scene()
  })
}

fn returning(name: Str) -> Seated {
  client = log_in(name, "{name} password")
  Seated { board: client.get("/boards").text_at("boards.0.id"), client }
}

test "the first release's boards are planned again before the server listens" with scenarios {
  with_old_data(first_release, () => {
    // The timer would plan them too, but on a slow disk it can't have finished yet.
    set_disk_fault(:slow(1s))
    start([])
    expect becomes_true(1m, () => anonymous().get("/healthz").end is :status(200))
    expect stored_rows("targets").count(row => row.value.contains("reached")) == 4
  })
}

test "the first release's answers and jobs still count" with scenarios {
  with_old_data(first_release, () => {
    start([])
    if each(false, true) {
      kill()
      start([])
    }

    for suffix in ["", "2"] {
      (fay, ann) = (returning("fay{suffix}"), returning("ann{suffix}"))
      by_pat = "reached pat through ann{suffix}"
      _ = ann.knows("raj", at: "Initech")
      expect fay.outcomes() == [by_pat, by_pat, "no_route", "under_way"]
      expect not ann.get("/jobs").contains("quin")
      expect fay.look_in(fay.first_target(), ["unknown"]) == "reached"

      expect ann.report(ann.latest("id"), "agreed").status() == 200
      expect fay.outcomes()[3] == "reached sue through ann{suffix}"
    }
  })
}

test "a no that an earlier build saved takes back the yes on another job" with scenarios {
  with_old_data(no_after_yes, () => {
    move_clock(day * 15)
    start([])
    (fay, bo) = (returning("fay"), returning("bo"))
    expect fay.progress() == "no_route"
    expect fay.steps(fay.first_target()) == ["refused", "refused"]
    expect not fay.founders_replies().any(reply => reply.contains("sam"))
    expect bo.latest("status") == "refused"
  })
}

test "what was saved before departments keeps its status, and is in the unknown one"
    with scenarios {
  with_old_data(before_departments, () => {
    start([])
    (fay, bo) = (returning("fay"), returning("bo"))
    if each(false, true) { expect bo.set_favors(3).status() == 200 }  // This plans the board again.
    expect fay.outcomes() == ["reached pat through ann", "under_way"]
    expect bo.latest("id") == "0668a13e0ad2c1df8ecc8b981ec4933a"
      and bo.latest("status") == "offered"
    expect bo.latest("contact.department") == "unknown"

    expect fay.get("/targets").json_at("targets.0.departments") == "[]"
    acme = fay.first_target()
    expect fay.look_in(acme, ["unknown"]) == "reached"
      and fay.look_in(acme, ["finance"]) == "no_route"
    _ = bo.knows("pat", at: "Acme", department: "finance")
    expect fay.progress() == "reached under_way"
  })
}

test "a saved pass or lapse can be claimed late, for 14 days from when it was saved"
    with scenarios {
  with_old_data(before_late_claims, () => {
    (days, replies, progress) =
      each((13, [200, 200], "under_way under_way"), (14, [409, 200], "no_route under_way"))

    move_clock(day * days)
    start([])
    members = [returning("ann"), returning("bo")]
    expect members.map(it => it.latest("status")) == ["passed", "lapsed"]
    expect members.map(it => it.claim_job(it.latest("id")).status()) == replies
    expect returning("fay").progress() == progress
  })
}

fn companies(founder: Seated) -> List<Text> {
  reply = founder.get("/targets")
  List.filled_by(reply.int_at("targets.size"), i => reply.text_at("targets.{i}.company"))
}

test "of saved targets that are now one company, the oldest stays" with scenarios {
  with_old_data(before_one_i, () => {
    start([])
    if each(false, true) {
      kill()
      start([])
    }

    (fay, ann) = (returning("fay"), returning("ann"))
    expect companies(fay) == ["YAPI KREDİ"] and fay.progress() == "under_way"
    expect ann.jobs() == ["offered pat"] and ann.latest("target") == "YAPI KREDİ"
    expect fay.post("/targets", `{"company":"Yapı Kredi"}`).status() == 409

    fay2 = returning("fay2")
    expect companies(fay2) == ["YAPI KREDİ"] and fay2.outcomes() == ["reached pat through ann2"]
  })
}

test "a job that was claimed for a target that goes at the upgrade still counts" with scenarios {
  with_old_data(before_one_i, () => {
    start([])
    (fay, ann) = (returning("fay3"), returning("ann3"))
    expect companies(fay) == ["YAPI KREDİ", "Yapı Krédi"] and fay.progress() == "waiting no_route"
    expect fay.steps(fay.first_target()) == ["claimed"]
    expect ann.report(ann.latest("id"), "agreed").status() == 200
    expect fay.progress() == "reached no_route"
  })
}

test "a saved entry fits a saved target under the new rule at once" with scenarios {
  with_old_data(before_one_i, () => {
    start([])
    expect returning("fay4").progress() == "under_way no_route"
    expect returning("ann4").jobs() == ["offered quin"]
  })
}

test "an adviser who joined before the upgrade is remembered when he leaves" with scenarios {
  with_old_data(before_one_i, () => {
    start([])
    expect returning("bo4").delete("/seat").status() == 204
    expect returning("fay4").get("/targets").text_at("targets.1.status") == "no_route"
  })
}

test "whatever fails during the upgrade, each board ends up with its oldest targets"
    with scenarios {
  set_time_limit(2m)
  with_old_data(before_one_i, () => {
    simulate(() => {
      start([])
      wait(10s)
    })

    expect becomes_true(10m, () => stored_rows("targets").size == 6)
    expect companies(returning("fay")) == ["YAPI KREDİ"]
    expect returning("ann").jobs() == ["offered pat"]
  })
}

test "a review keeps just the oldest target for each company" {
  var state = State {}, tx = saved_state.fake_tx("", Moment.epoch())
  for id, company in ["Acme", "Globex", "ACME", "acme", "GLOBEX"] {
    aim_at(edit state, company, id: "{id}")
  }

  state.targets.put(("other", "5"), Target { company: "aCME", progress: :no_route })
  timers.review(edit state, edit tx, board)
  expect state.targets.all().values().map(it => it.company) == ["Acme", "Globex", "aCME"]
}
