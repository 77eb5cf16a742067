// Chooses each sensor's route to the gateway.
part proofs/routing

import ./radio { Address, gateway, Survey }

// A sensor, its relays in order, and then the gateway.
pub type Route = List<Address>

// What a hop to a relay costs. A failed one costs more than the longest way around it, but is still
// a last resort, since it may only have lost its messages to the route that's being replaced.
pub table Fitness | cost: Int {
  sound           | 1
  weak            | 4
  failed          | 1_024
}

// A sensor that can take part.
pub data Node { address: Address, fitness: Fitness }

data Offer { node: Node, route: Route, cost: Int }

// Each route leads from its sensor to the gateway, and from each relay on it's that relay's own.
pub spec fn is_tree(routes: Map<Address, Route>) -> Bool {
  every sensor, route in routes {
    sensor != gateway
      and route.size >= 2
      and route[0] == sensor
      and route[route.size - 1] == gateway
      and is_chosen(route[1..], routes)
  }
}

pub spec fn is_chosen(path: [Address], routes: Map<Address, Route>) -> Bool {
  path.size >= 1
    and if path[0] == gateway {
      path.size == 1
    } else {
      routes.get(path[0]) is some(route) and route == path
    }
}

// A way to the gateway over two-way links, from a sensor and through relays that are taking part.
pub spec fn is_path(path: [Address], nodes: [Node], survey: Survey) -> Bool {
  if path.size <= 1 { return path == [gateway] }
  nodes.any(node => node.address == path[0])
    and survey.has_link(path[0], path[1])
    and is_path(path[1..], nodes, survey)
}

// A hop costs 1, or 4 if it's to a weak relay, or 1,024 if it's to a failed one.
pub spec fn path_cost(path: [Address], nodes: [Node]) -> Int {
  if path.size <= 1 { return 0 }
  hop_cost(path[1], nodes) + path_cost(path[1..], nodes)
}

spec fn hop_cost(receiver: Address, nodes: [Node]) -> Int {
  if nodes.has(Node { address: receiver, fitness: :failed }) { return 1_024 }
  if nodes.has(Node { address: receiver, fitness: :weak }) { 4 } else { 1 }
}

// Every route is a path, and every sensor that has a path has a route that costs no more.
pub spec fn are_cheapest(routes: Map<Address, Route>, nodes: [Node], survey: Survey) -> Bool {
  (every _, route in routes { is_path(route, nodes, survey) }) and every path: List<Address> {
    if path.size >= 2 and is_path(path, nodes, survey) {
      routes.get(path[0]) is some(route) and path_cost(route, nodes) <= path_cost(path, nodes)
    }
  }
}

// Returns the cheapest route of each node that has one, by Dijkstra's algorithm.
pub fn choose_routes(nodes: [Node], survey: Survey) -> Map<Address, Route> {
  // The gateway isn't a node, and no sensor is listed with two kinds of fitness.
  proved require every node in nodes {
    node.address != gateway and node.fitness.cost == hop_cost(node.address, nodes)
  }

  claim is_tree(result)
  claim are_cheapest(result, nodes, survey)

  var routes = Map<Address, Route>(), offers = Map<Address, Offer>()
  var reached = Offer {
    node: Node { address: gateway, fitness: :sound },
    route: [gateway],
    cost: 0,
  }

  loop {
    invariant is_tree(routes)
    invariant is_priced(reached, nodes, survey) and is_chosen(reached.route, routes)
    invariant every _, route in routes {
      is_path(route, nodes, survey) and path_cost(route, nodes) <= reached.cost
    }

    invariant are_open(offers, routes, reached.cost, nodes, survey)
    invariant every relay: Address {
      if relay != reached.node.address { has_offered(relay, nodes, offers, routes, nodes, survey) }
    }

    cost = reached.cost + reached.node.fitness.cost
    for at, node in nodes {
      invariant are_open(offers, routes, reached.cost, nodes, survey)
      invariant every relay: Address {
        if relay != reached.node.address {
          has_offered(relay, nodes, offers, routes, nodes, survey)
        }
      }

      invariant has_offered(reached.node.address, nodes[..at], offers, routes, nodes, survey)

      if routes.has(node.address) or not survey.has_link(node.address, reached.node.address) {
        continue
      }

      if offers.get(node.address) is some(best) and best.cost <= cost { continue }
      prove ([node.address] + reached.route)[1..] == reached.route
      offers[node.address] = Offer { node, route: [node.address] + reached.route, cost }
    }

    prove every relay: Address { has_offered(relay, nodes, offers, routes, nodes, survey) }
    prove if offers.is_empty() { are_cheapest(routes, nodes, survey) } by {
      prove every path: List<Address> {
        if is_path(path, nodes, survey) {
          cost_from(path[0], routes, nodes) is some(least) and least <= path_cost(path, nodes)
        }
      } by {
        no_path_is_cheaper(path, offers, routes, nodes, survey)
      }
    }

    (_, nearest) = offers.map((address, offer) => (offer.cost, address)).min() else return routes
    prove offers.has(nearest) and every _, offer in offers { offers[nearest].cost <= offer.cost }
    reached = offers.swap_remove(nearest) else panic("the nearest node has an offer")
    routes[nearest] = reached.route
  }
}
