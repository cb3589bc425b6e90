// Takes the built server along a chain of two hops, with the longest names, and kills it halfway.
// The supporter in the middle then becomes an adviser, and the founder takes back the last yes.
import exec
import unix
import ./service

fn main() {
  var server = service.start()
  longest = "𝒜".repeat(200)
  fay = service.found_board()
  ann = fay.bring_in("ann", favors: 1)
  sam = ann.bring_in("sam", favors: 1)
  ann.knows("sam", name: "Sam", company: "Initech")
  sam.knows("pat", name: longest, company: longest)
  fay.aim_at(longest)
  ann.finish_job("agreed")

  _ = exec.stop(server, :kill, 0s)
  server = service.start()
  sam.finish_job("agreed")
  if fay.count_targets("reached") != 1 { panic("the chain didn't reach its target") }

  sam.accept(fay.invite("sam", name: longest), favors: 100)
  fay.refuse_a_yes()
  if fay.count_targets("no_route") != 1 { panic("the founder's no didn't close the route") }

  // On Windows, :term is a kill.
  stopped = exec.stop(server, :term, 10s)
  if stopped is not :exited(0) and Process.system() is not :windows {
    panic("the server didn't stop cleanly")
  }
}
