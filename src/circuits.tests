import ./listing { parse }
import ./model
import ./samples { Links, lines_of, network_of }

test "sorts the flights exactly when there is no circuit" (links: Links) {
  network = network_of(links)
  circuits = model.all_circuits(network)
  match sort(network.flights.size, network.dependencies) {
    :circular(steps) => { expect circuits.has(steps) }
    :sorted(order) => {
      expect circuits.is_empty()
      expect order.sorted() == [0, 1, 2, 3, 4]
      for d in network.dependencies { expect (try order.find(d.from)) < (try order.find(d.to)) }
    }
  }
}

test "the check refuses steps that don't form a circuit" {
  expect joins_up(parse("crew a b 1 0\ncrew b c 1 0\ncrew c a 1 0").dependencies)
  expect not joins_up([])
  expect not joins_up(parse("crew a b 1 0\ncrew b c 1 0").dependencies)
  expect not joins_up(parse("crew a b 1 0\ncrew c a 1 0").dependencies)
}
