// Fills one board of the built server with 100 members, their 1,000 contacts each and 200 targets,
// and times the changes that plan the most. Set PROGRAM, PORT and URL, and DATA to an empty folder.
import exec
import json
import tasks
import web
import /test/service { Member }

fn timed<E>(what: Str, action: fn() fails E) {
  start = Clock.monotonic()
  action()
  Console.print("{what}: {Clock.monotonic() - start}")
}

fn set_favors(member: Member, favors: Int) {
  body = json.object().put("favors_per_month", favors).finish()
  _ = member.client.request("/boards/{member.board}/favors", web.Request {
    method: "PUT",
    body: :json(body),
  })
}

fn list_outsiders(member: Member, name: Str) {
  for n in 0..902 { member.knows("{name}-{n}", "A contact", "C{n % 200}") }
}

fn list_supporters(member: Member, name: Str) {
  for n in 0..98 {
    if "s{n}" != name { member.knows("s{n}", "A member", "Elsewhere") }
  }
}

fn main() {
  server = service.start()
  fay = service.found_board()

  // Everyone is behind one adviser, who offers nothing yet, so each change searches for every
  // target.
  ann = fay.bring_in("ann", favors: 0)
  supporters = List.filled_by(98, n => ann.bring_in("s{n}", favors: 100))
  timed("listing contacts", () => {
    _ = tasks.map_index(98, n => list_outsiders(supporters[n], "s{n}"))
    list_outsiders(ann, "ann")
    list_outsiders(fay, "fay")
    _ = tasks.map_index(98, n => list_supporters(supporters[n], "s{n}"))
    list_supporters(ann, "ann")
    list_supporters(fay, "fay")
  })

  timed("adding 200 targets", () => for n in 0..200 { fay.aim_at("C{n}") })
  timed("a change that finds no route", () => set_favors(ann, 0))
  timed("a change that offers 100 jobs", () => set_favors(ann, 100))
  timed("reading the targets", () => if fay.count_targets("under_way") != 100 {
    panic("jobs are missing")
  })

  timed("claiming a job and reporting a yes", () => ann.finish_job("agreed"))

  // Ann's cheapest hops are to outsiders, so none of these is the one who agreed.
  timed("moving 98 contacts", () => for n in 0..98 { fay.knows("s{n}", "A member", "C0") })
  if fay.count_targets("reached") != 1 { panic("the yes should reach just one target") }

  (target, step) = fay.first_yes()
  timed("changing a target's departments", () => fay.look_in(target, ["finance"]))
  if fay.count_targets("reached") != 0 { panic("a yes in another department still counts") }
  fay.look_in(target, ["finance", "unknown"])
  timed("changing only its ask", () => fay.look_in(target, ["finance", "unknown"]))
  timed("setting a yes aside", () => fay.set_aside(target, step))
  if fay.count_targets("reached") != 0 { panic("a yes that's set aside still counts") }
  timed("undoing that", () => fay.bring_back(target, step))

  timed("recording the founder's no", () => fay.refuse_a_yes())
  if fay.count_targets("reached") != 0 { panic("the no didn't take back the yes") }

  supporters[0].knows("s0-0", "A contact", "C0", department: "legal")
  fay.look_in(fay.oldest_target(), ["legal"])
  passed = ann.pass_job()
  timed("claiming a job late, for a chain of two hops", () => ann.claim_job(passed))

  timed(
    "making 98 supporters advisers",
    () => for n in 0..98 {
      supporters[n].accept(fay.invite("s{n}", "An adviser"), favors: 100)
    },
  )

  if fay.count_targets("under_way") != 200 { panic("the new advisers weren't offered jobs") }

  followed = supporters[1].pass_job()
  timed("claiming a job late, in the place of an offer", () => supporters[1].claim_job(followed))

  timed("an adviser's leaving", () => supporters[2].leave())
  timed("removing an adviser", () => fay.remove("ann"))
  timed("letting her back in", () => ann.accept(fay.invite("ann", "Ann"), favors: 100))

  timed("closing the board", () => {
    _ = fay.client.request("/boards/{fay.board}", web.Request { method: "DELETE" })
  })

  _ = exec.stop(server, :term, 10s)
}
