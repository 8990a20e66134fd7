import random
import ./listing { parse }
import ./model
import ./samples { Links, random_links, with_stops, workable_network_of }

fn expect_period_of(edited: Network, found: Effect) {
  if model.greatest_ratio(edited) is some((minutes, repetitions)) {
    expect found is :period(ratio) and ratio.minutes * repetitions == minutes * ratio.repetitions
  } else {
    expect found == :no_circuit_left
  }
}

fn expect_same_as_editing(network: Network) {
  for action in Action.all {
    for i, found in effects(network, action, network.dependencies) {
      match model.edited(network, action, i) {
        some(edited) => expect_period_of(edited, found)
        none => { expect found == :not_applicable }
      }
    }
  }
}

test "each effect is what the model finds for the edited list" (sample: Links) {
  expect_same_as_editing(workable_network_of(sample))
}

test "that holds on well-connected networks too" {
  var rng = random.new(2)
  for _ in 0..50 {
    expect_same_as_editing(workable_network_of(random_links(edit rng)))
  }
}

test "and on a rotation that a shortcut splits into stretches" {
  list = """
    crew     a b 100 0
    aircraft b c 100 0
    aircraft c d 100 0
    aircraft d e 100 0
    crew     e a 100 1
    crew     {each("a", "b", "c")} {each("c", "d", "e")} {each(50, 600)} 1
    """
  expect_same_as_editing(parse(list))
}

test "and on long unbranched stretches, of mixed kinds" (seed: u64) {
  var rng = random.new(seed)
  network = with_stops(workable_network_of(random_links(edit rng)[..5]), edit rng)
  expect unbranched_stretches(network, network.dependencies).size <= 5
  expect_same_as_editing(network)
}

test "and on a rotation that's one stretch, wherever its aircraft are" {
  (first, second) = (each("aircraft", "crew"), each("aircraft", "crew"))
  network = parse("{first} a b 70 0\n{second} b c 0 2\naircraft c d 45 0\ncrew d a 10 1")
  expect unbranched_stretches(network, network.dependencies).size == 1
  expect_same_as_editing(network)
}

test "no one change helps when another circuit ties with the critical one" {
  network = parse("aircraft a a 100 1\naircraft b b 200 2")
  unchanged = Effect.period(Ratio { minutes: 100, repetitions: 1 })
  expect effects(network, each(Action.all), network.dependencies) == [unchanged, unchanged]
}

test "an aircraft can be added to the largest total" {
  network = parse("aircraft a a 1000000000000000000 1000000000000000000")
  huge = 1_000_000_000_000_000_000
  expect effects(network, :add_aircraft, network.dependencies)
    == [:period(Ratio { minutes: huge, repetitions: huge + 1 })]
}
