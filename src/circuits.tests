import ./listing { parse }
import ./model
import ./samples { Links, lines_of, network_of }

test "sorts the dependencies exactly when they have no circuit" (links: Links) {
  network = network_of(links)
  circuits = model.all_circuits(network)
  match sort(network.flights.size, network.dependencies) {
    :circular(steps) => { expect circuits.has(steps) }
    :sorted(order) => {
      expect circuits.is_empty()
      expect order.sorted_by(d => d.line) == network.dependencies
      for i, step in order { expect not order[i..].any(later => later.to == step.from) }
    }
  }
}

test "the check refuses steps that don't form a circuit" {
  expect joins_up(parse("crew a b 1 0\ncrew b c 1 0\ncrew c a 1 0").dependencies)
  expect not joins_up([])
  expect not joins_up(parse("crew a b 1 0\ncrew b c 1 0").dependencies)
  expect not joins_up(parse("crew a b 1 0\ncrew c a 1 0").dependencies)
}
