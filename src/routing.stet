// Chooses each sensor's route to the gateway.
import ./radio { Address, gateway, Survey }

// A sensor, its relays in order, and then the gateway.
pub type Route = List<Address>

// A sensor that can take part. A weak one is avoided as a relay.
pub data Node { address: Address, is_weak: Bool }

// A weak relay counts as this many extra hops.
const weak_relay_cost = 3

data Offer { node: Node, route: Route, cost: Int }

// Returns the cheapest route of each node that has one, by Dijkstra's algorithm.
pub fn choose_routes(nodes: [Node], survey: Survey) -> Map<Address, Route> {
  var routes = Map<Address, Route>(), offers = Map<Address, Offer>()
  var reached = Offer { node: Node { address: gateway, is_weak: false }, route: [gateway], cost: 0 }
  loop {
    cost = reached.cost + 1 + (if reached.node.is_weak { weak_relay_cost } else { 0 })
    for node in nodes {
      if routes.has(node.address) or not survey.has_link(node.address, reached.node.address) {
        continue
      }

      if offers.get(node.address) is some(best) and best.cost <= cost { continue }
      offers[node.address] = Offer { node, route: [node.address] + reached.route, cost }
    }

    (_, nearest) = offers.map((address, offer) => (offer.cost, address)).min() else return routes
    reached = offers.swap_remove(nearest) else panic("the nearest node has an offer")
    routes[nearest] = reached.route
  }
}
