import ./listing { parse }
import ./model
import ./samples { Link, Links, network_of }

fn expect_sorted_or_circular(links: [Link]) {
  network = network_of(links)
  circuits = model.all_circuits(network)
  match sort(network.flights.size, network.dependencies) {
    :circular(steps) => { expect circuits.has(steps) }
    :sorted(order) => {
      expect circuits.is_empty()
      expect order.sorted() == [0, 1, 2, 3, 4]
      for d in network.dependencies {
        expect order.find(d.to) is some(place) and order[..place].has(d.from)
      }
    }
  }
}

test "sorts the flights exactly when there is no circuit" (links: Links) {
  expect_sorted_or_circular(links)
}

// Nothing is proved about the circle that the graph library reports, so this tries them all.
test "that holds for every way of connecting four flights to each other" {
  var possible = List<Link>()
  for from in 0..4 {
    for to in 0..4 {
      if from != to {
        possible.push(Link { kind: :crew, from, to, minutes: 0, back: 0 })
      }
    }
  }

  var choices: List<List<Link>> = [[]]
  for link in possible { choices += choices.map(links => links + [link]) }
  expect choices.size == 4096
  for links in choices { expect_sorted_or_circular(links) }
}

test "the check refuses steps that don't form a circuit" {
  expect joins_up(parse("crew a b 1 0\ncrew b c 1 0\ncrew c a 1 0").dependencies)
  expect not joins_up([])
  expect not joins_up(parse("crew a b 1 0\ncrew b c 1 0").dependencies)
  expect not joins_up(parse("crew a b 1 0\ncrew c a 1 0").dependencies)
}
