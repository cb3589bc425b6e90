// Finds the cheapest chain of introductions to a company. It's given the hops that may be used and
// their costs, and knows nothing else about the board.
import graph
import ./people { PersonId }

// The member `from` could approach `to`.
pub data Hop { from: PersonId, to: PersonId, cost: u32 }

// The member who starts it, and then each person to be approached in turn.
pub type Chain = List<PersonId> where it.size >= 2

// The cheapest way to each member. Only members can pass an introduction on, so every chain is one
// of these ways and at most one more hop, and one search serves for all the targets.
pub type Reach {
  pub readonly links: List<Hop>,
  nodes: Map<PersonId, Size>,
  paths: graph.ShortestPaths,
}

// `starters` is the members whom a chain may start from, and `links` is the hops to the others.
pub fn Reach.new(starters: [PersonId], take links: List<Hop>) -> Reach {
  claim result.links == old links

  var nodes = Map<PersonId, Size>()
  starts = starters.map(person => node_of(edit nodes, person))
  edges = links.map(link => (node_of(edit nodes, link.from), node_of(edit nodes, link.to)))
  network = graph.Network.from_edges(nodes.size, edges) else panic("each edge's ends are numbered")

  // allow(slow-guard): it looks at each start once, which is less than the search does.
  Reach { paths: network.shortest_paths(starts, links.map(link => link.cost)), nodes, links }
}

fn node_of(edit nodes: Map<PersonId, Size>, person: PersonId) -> Int {
  next = nodes.size
  nodes.get_or_insert(person, next)
}

// `last_hops` is the hops to people at the company, none of whom the founder may know already. If
// two chains cost the same, the earlier of those hops wins.
pub fn Reach.cheapest_chain(self, last_hops: [Hop]) -> Chain? {
  claim if result is some(chain) {
    any hop in @links + last_hops { hop.from == chain[0] and hop.to == chain[1] }
  }

  claim if result is some(chain) {
    every i in 1..chain.size {
      any hop in @links + last_hops { hop.to == chain[i] }
    }
  }

  priced = last_hops.filter_map(hop => (try @total_cost(hop), hop))
  (_, hop) = try priced.min_by(((cost, _)) => cost)
  hops = @way_to(hop.to) else ((try @way_to(hop.from)) + [hop])
  [hops[0].from] + hops.map(it => it.to)
}

// Someone at the company may be a member too, and then the cheapest way to them is known.
fn Reach.total_cost(self, last_hop: Hop) -> Int? {
  @cost_to(last_hop.to) else ((try @cost_to(last_hop.from)) + last_hop.cost)
}

fn Reach.cost_to(self, member: PersonId) -> Int? { @paths.cost(try @nodes.get(member)) }

fn Reach.way_to(self, member: PersonId) -> List<Hop>? {
  claim if result is some(hops) {
    every hop in hops { @links.has(hop) }
  }

  path = try @paths.path(try @nodes.get(member))
  path.edges.map(edge => @links[edge])
}
