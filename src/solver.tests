import ./listing { parse }
import ./model
import ./samples { Links, lines_of, network_of, workable_network_of }

fn solution_of(list: Str) -> Solution {
  :workable(solution) = solve(parse(list)) else panic("it's impossible")
  solution
}

test "a network is impossible exactly when the model says so" (sample: Links) {
  network = network_of(sample)
  expect (solve(network) is :impossible(_)) == model.is_impossible(network)
}

test "two aircraft share a round trip of 345 minutes" {
  Solution { timetable, critical } = solution_of("aircraft a b 170 0\naircraft b a 175 2")
  expect timetable == Timetable { ticks_per_minute: 2, period: 345, departures: [0, 340] }
  expect lines_of(try critical) == [1, 2]
}

test "a circle within one repetition is impossible, even if it takes no time" {
  minutes = each(0, 30)
  outcome = solve(parse("crew a b 90 1\ncrew a b {minutes} 0\ncrew b a {minutes} 0"))
  expect outcome is :impossible(circle) and lines_of(circle).sorted() == [2, 3]
}

test "a flight can't wait for itself" { expect solve(parse("crew a a 5 0")) is :impossible([_]) }

test "nothing limits a network with no circuit" {
  expect solution_of("crew a b 40 0\ncrew b c 50 1") == Solution {
    timetable: Timetable { ticks_per_minute: 1, period: 0, departures: [0, 40, 90] },
    critical: none,
  }
}

test "a circuit that takes no time is still the critical one" {
  solution = solution_of("crew a b 0 0\ncrew b a 0 3")
  expect solution.timetable.period == 0 and solution.critical is some([_, _])
}

test "at any period, the timetable is the model's, unless a circuit doesn't fit" (sample: Links) {
  network = workable_network_of(sample)
  (minutes, repetitions) = model.greatest_ratio(network) else (0, 1)
  for period in 0..minutes + 15 {
    found = timetable_at(network, period)
    if period * repetitions < minutes {
      expect found is none
    } else {
      departures = model.earliest_departures(network, period, 1).map(time => i128(time))
      expect found == Timetable { ticks_per_minute: 1, period, departures }
    }
  }
}

test "a period is too short by the least fraction of a minute" {
  network = parse("crew a a 1000000000000000000 999999999999999999")
  expect timetable_at(network, 1) is none and timetable_at(network, 2) is not none
}

test "a slot delays the flights that wait for it, even from an earlier repetition" {
  network = parse("aircraft a b 170 0\naircraft b a 175 3\ncrew c b 10 0")
  expect timetable_at(network, 120, Map.of_pairs([(1, 233)]))?.departures == [48, 233, 0]
}

test "a slot adds to the largest total without overflow" {
  network = parse("crew a b 1000000000000000000 0")
  expect timetable_at(network, 1, Map.of_pairs([(0, 10_080)]))?.departures
    == [10_080, 1_000_000_000_000_010_080]
}
