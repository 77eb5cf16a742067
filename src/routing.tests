import ./samples { chain, linked }

fn nodes(addresses: [Address], weak: [Address] = []) -> List<Node> {
  addresses.map(address => Node {
    address,
    fitness: if weak.has(address) { :weak } else { :sound },
  })
}

test "a sensor takes the fewest hops" {
  routes = choose_routes(nodes([1, 2, 3]), linked([(0, 1), (1, 2), (2, 3), (1, 3)]))
  expect routes[1] == [1, 0] and routes[2] == [2, 1, 0] and routes[3] == [3, 1, 0]
}

test "a weak relay is avoided, unless it's the only way" {
  survey = linked([(0, 1), (1, 4), (0, 2), (2, 3), (3, 4), (1, 5)])
  routes = choose_routes(nodes([1, 2, 3, 4, 5], weak: [1]), survey)
  expect routes[4] == [4, 3, 2, 0] and routes[5] == [5, 1, 0]
}

test "a sensor that isn't taking part relays nothing" {
  expect choose_routes(nodes([1, 3]), chain(3)).keys() == [1]
}

type Few = Address where it <= 6

fn cost_of(route: [Address], weak: [Address]) -> Int {
  route.size - 1 + 3 * route[1..].count(relay => relay != 0 and weak.has(relay))
}

test "routes follow links, and no neighbor offers a cheaper one" (
  links: List<(Few, Few)>,
  tired: List<Few>,
) {
  survey = linked(links.map(((a, b)) => (Address(a), Address(b))))
  weak = tired.map(address => Address(address))
  var routes = choose_routes(nodes([1, 2, 3, 4, 5, 6], weak), survey)
  routes[0] = [0]
  for address, route in routes {
    expect route.first() == address and route.last() == 0
    for i in 1..route.size { expect survey.has_link(route[i - 1], route[i]) }
    for neighbor in 1..=6 {
      if not survey.has_link(neighbor, address) { continue }
      expect cost_of(routes[neighbor], weak) <= cost_of([Address(neighbor)] + route, weak)
    }
  }
}
