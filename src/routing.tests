fn hop(from: Str, to: Str, cost: u32) -> Hop {
  Hop { from: PersonId(from), to: PersonId(to), cost }
}

fn route(links: [Hop], last_hops: [Hop]) -> Text? {
  chain = try Reach([PersonId("ann"), PersonId("bo")], links).cheapest_chain(last_hops)
  chain.map(person => Text(person)).join(" ")
}

test "a longer chain wins only if it's cheaper" {
  links = [hop("ann", "sam", 1)]
  expect route(links, [hop("bo", "pat", 3), hop("sam", "quin", 1)]) == "ann sam quin"
  expect route(links, [hop("bo", "pat", 3), hop("sam", "quin", 3)]) == "bo pat"
}

test "there's no chain through a member whom nobody can reach" {
  expect route([hop("sam", "tess", 1), hop("tess", "sam", 1)], [hop("sam", "pat", 1)]) is none
  expect route([], []) is none
}

// Tries every chain that goes on from `so_far`.
fn least_cost(so_far: [PersonId], hops: [Hop], goals: [PersonId]) -> Int? {
  last = so_far[so_far.size - 1]
  if goals.has(last) { return 0 }
  onward = hops.filter(next => next.from == last and not so_far.has(next.to))
  onward.filter_map(next => (try least_cost(so_far + [next.to], hops, goals)) + next.cost).min()
}

// People 0 and 1 may start a chain. People 2 to 4 are the other members, and 5 and 6 aren't
// members.
type Introducer = Int where 0 <= it <= 4
type Stranger = Int where 2 <= it <= 6
type Cost = u32 where 1 <= it <= 6

test "no chain is cheaper than the one that's found" (
  entries: [(Introducer, Stranger, Cost, Bool)],
) {
  var links = List<Hop>(), last_hops = List<Hop>(), costs = Map<(PersonId, PersonId), Int>()
  for (from, to, cost, is_at_company) in entries {
    entry = hop("{from}", "{to}", cost)
    if from == to or costs.has((entry.from, entry.to)) { continue }
    costs[(entry.from, entry.to)] = cost
    if to <= 4 { links.push(entry) }
    if is_at_company { last_hops.push(entry) }
  }

  starters = [PersonId("0"), PersonId("1")]
  goals = last_hops.map(last_hop => last_hop.to)
  least = starters.filter_map(start => least_cost([start], links + last_hops, goals)).min()
  chain = Reach(starters, links).cheapest_chain(last_hops) else {
    expect least is none
    return
  }

  expect starters.has(chain[0]) and goals.has(chain[chain.size - 1])
  var total = 0
  for i in 1..chain.size {
    total += (costs.get((chain[i - 1], chain[i])) else panic("no such hop"))
  }

  expect least == total
}
