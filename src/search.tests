import random
import ./circuits
import ./listing { parse }
import ./model
import ./network { Dependency, Network }
import ./samples { Links, random_links, workable_network_of }

fn proposal_for(network: Network) -> Proposal {
  immediate = network.dependencies.filter(d => d.back == 0)
  :sorted(order) = circuits.sort(network.flights.size, immediate) else panic("it's impossible")
  propose(network.dependencies, order)
}

fn expect_same_as_model(network: Network) {
  Proposal { period, departures, circuit } = proposal_for(network)
  greatest = model.greatest_ratio(network)
  (minutes, repetitions) = greatest else (0, 1)
  expect period.minutes * repetitions == minutes * period.repetitions
  expect departures.map(time => Int(time))
    == model.earliest_departures(network, period.minutes, period.repetitions)

  expect (circuit is none) == (greatest is none)
  if circuit is some(positions) {
    steps = positions.map(position => network.dependencies[position])
    expect model.all_circuits(network).has(steps)
    expect steps.sum(step => step.minutes) * repetitions == minutes * steps.sum(step => step.back)
  }
}

test "matches the model on sparse networks with many ties" (sample: Links) {
  expect_same_as_model(workable_network_of(sample))
}

test "matches the model on well-connected networks" {
  var rng = random.new(1)
  for _ in 0..500 {
    expect_same_as_model(workable_network_of(random_links(edit rng)))
  }
}

// These have too many circuits to try, but the model's departures only settle if the period works.
test "each flight leaves as early as it can, in a network of up to 60" (seed: u64) {
  var rng = random.new(seed)
  flights = List.filled_by(1 + rng.below(60), flight => "F{flight}")
  minute_choices = 1 + rng.below(300)
  dependencies = List.filled_by(rng.below(4 * flights.size), i => {
    (from, to) = (rng.below(flights.size), rng.below(flights.size))
    back = rng.below(3) + Int(from >= to)
    Dependency { line: i + 1, kind: :crew, from, to, minutes: rng.below(minute_choices), back }
  })

  network = samples.network_with(flights, dependencies)
  Proposal { period, departures, .. } = proposal_for(network)
  expect departures.map(time => Int(time))
    == model.earliest_departures(network, period.minutes, period.repetitions)
}

test "the greatest ratio wins, and not the most minutes" {
  found = proposal_for(parse("crew a a 1000 10\ncrew b c 200 1\ncrew c b 101 2"))
  expect found.period == Ratio { minutes: 301, repetitions: 3 }
}

test "the largest totals don't overflow" {
  found = proposal_for(parse("crew a b 999999999999999999 0\ncrew b a 0 1000000000000000000"))
  expect found.period.minutes == 999_999_999_999_999_999
  expect found.departures[1] == i128(999_999_999_999_999_999) * 1_000_000_000_000_000_000
}
