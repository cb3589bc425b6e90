// Takes the built server along a chain of two hops, with the longest names, and kills it halfway.
// The second job is passed before the kill, and claimed late. The founder then changes the target
// and sets its yes aside, the supporter in the middle becomes an adviser, and she takes back the
// last yes. At the end, she removes an adviser and deletes her account.
import error
import exec
import unix
import ./service

fn is_forbidden(request: fn() fails error.Error) -> Bool {
  request() catch e { return e.code == "403" }
  false
}

fn main() {
  var server = service.start()
  longest = "𝒜".repeat(200)
  fay = service.found_board()
  ann = fay.bring_in("ann", favors: 1)
  sam = ann.bring_in("sam", favors: 1)
  ann.knows("sam", name: "Sam", company: "Initech")
  sam.knows("pat", name: longest, company: longest, department: "finance")
  fay.aim_at(longest)
  ann.finish_job("agreed")
  _ = sam.pass_job()

  _ = exec.stop(server, :kill, 0s)
  server = service.start()
  sam.finish_job("agreed")
  if fay.count_targets("reached") != 1 { panic("the chain didn't reach its target") }

  (target, step) = fay.first_yes()
  fay.look_in(target, ["legal"])
  if fay.count_targets("no_route") != 1 { panic("a yes in another department still counts") }
  fay.look_in(target, ["legal", "finance"])
  fay.set_aside(target, step)
  if fay.count_targets("no_route") != 1 { panic("a yes that's set aside still counts") }
  fay.bring_back(target, step)

  sam.accept(fay.invite("sam", name: longest), favors: 100)
  fay.refuse_a_yes()
  if fay.count_targets("no_route") != 1 { panic("the founder's no didn't close the route") }

  sam.knows("ann", name: "Ann", company: "ıİ".repeat(100))
  fay.aim_at("Ii".repeat(100))
  fay.remove("ann")
  if fay.count_targets("no_route") != 2 { panic("a former adviser is being approached") }
  sam.knows("quin", name: "Quin", company: "ıİ".repeat(100))
  if fay.count_targets("under_way") != 1 { panic("the forms of i aren't one letter") }

  code = sam.invite("annie", name: "Annie")
  if not is_forbidden(() => ann.accept(code, favors: 1)) { panic("a removed member came back") }
  if not is_forbidden(() => fay.delete_account("not my password")) { panic("any password will do") }
  fay.delete_account()

  // On Windows, :term is a kill.
  stopped = exec.stop(server, :term, 10s)
  if stopped is not :exited(0) and Process.system() is not :windows {
    panic("the server didn't stop cleanly")
  }
}
