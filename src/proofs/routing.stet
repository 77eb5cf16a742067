// What Dijkstra's algorithm knows partway through, and why its routes are the cheapest.
part of routing

spec fn is_priced(offer: Offer, nodes: [Node], survey: Survey) -> Bool {
  offer.route.size >= 1
    and offer.route[0] == offer.node.address
    and is_path(offer.route, nodes, survey)
    and offer.cost == path_cost(offer.route, nodes)
    and offer.node.fitness.cost == hop_cost(offer.node.address, nodes)
}

// Each offer extends a chosen route to a node that has none, and costs at least `least`.
spec fn are_open(
  offers: Map<Address, Offer>,
  routes: Map<Address, Route>,
  least: Int,
  nodes: [Node],
  survey: Survey,
) -> Bool {
  every address, offer in offers {
    address != gateway
      and not routes.has(address)
      and offer.node.address == address
      and offer.route.size >= 2
      and offer.route[offer.route.size - 1] == gateway
      and is_priced(offer, nodes, survey)
      and is_chosen(offer.route[1..], routes)
      and offer.cost >= least
  }
}

spec fn cost_from(address: Address, routes: Map<Address, Route>, nodes: [Node]) -> Int? {
  if address == gateway { return 0 }
  path_cost(try routes.get(address), nodes)
}

// If the relay has been reached, each of `neighbors` that's linked to it has a route or an offer
// that's as cheap as going through it.
spec fn has_offered(
  relay: Address,
  neighbors: [Node],
  offers: Map<Address, Offer>,
  routes: Map<Address, Route>,
  nodes: [Node],
  survey: Survey,
) -> Bool {
  onward = cost_from(relay, routes, nodes) else return true
  every node in neighbors {
    if survey.has_link(node.address, relay) {
      (routes.get(node.address) is some(route)
          and path_cost(route, nodes) <= onward + hop_cost(relay, nodes))
        or (offers.get(node.address) is some(offer)
          and offer.cost <= onward + hop_cost(relay, nodes))
    }
  }
}

proof fn no_path_is_cheaper(
  path: [Address],
  offers: Map<Address, Offer>,
  routes: Map<Address, Route>,
  nodes: [Node],
  survey: Survey,
) {
  require offers.is_empty(), is_path(path, nodes, survey)
  require every node in nodes { node.address != gateway }
  require every relay: Address { has_offered(relay, nodes, offers, routes, nodes, survey) }
  claim cost_from(path[0], routes, nodes) is some(least) and least <= path_cost(path, nodes)

  if path.size >= 2 { no_path_is_cheaper(path[1..], offers, routes, nodes, survey) }
}
