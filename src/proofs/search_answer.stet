// Why a search's timetable works at each period that it reaches, and why its proposal is right.
part of search

// `minutes - back * period`, in that period's ticks.
spec fn ticks(minutes: Int, back: Int, period: Ratio) -> Int {
  minutes * period.repetitions - back * period.minutes
}

spec fn is_met(chains: [Chain], d: Dependency, period: Ratio) -> Bool {
  require d.from < chains.size, d.to < chains.size

  ticks(minutes_gained(chains, d), back_gained(chains, d), period) <= 0
}

// The minutes of a flight's chain, counted from its own slot if it has one.
spec fn Search.past_start(self, flight: Flight) -> Int {
  require flight < @chains.size

  @chains[flight].minutes - start_of(flight, @slots)
}

// No flight leaves before minute 0, before its slot, or before a dependency lets it.
spec fn Search.works_at(self, period: Ratio) -> Bool {
  every flight, chain in @chains { ticks(@past_start(flight), chain.back, period) >= 0 }
    and every d in @dependencies { is_met(@chains, d, period) }
}

// So long that no repetition waits for an earlier one.
spec fn starting_period() -> Ratio { Ratio { minutes: Int.max_value(), repetitions: 1 } }

// Where a search ends if no circuit stops it, and no period is wanted.
spec fn zero_period() -> Ratio { Ratio { minutes: 0, repetitions: 1 } }

proof fn works_at_the_start(search: Search) {
  require search.chains_fit(),
    every f, chain in search.chains { chain.back == 0 and search.past_start(f) >= 0 }
  require every d in search.dependencies { d.back > 0 or minutes_gained(search.chains, d) <= 0 }

  claim search.works_at(starting_period())
}

proof fn later_at_a_shorter_period(minutes: Int, back: Int, longer: Ratio, shorter: Ratio) {
  claim if back >= 0 and not shorter.exceeds(longer) and ticks(minutes, back, longer) >= 0 {
    ticks(minutes, back, shorter) >= 0
  } by {
    prove minutes * longer.repetitions * shorter.repetitions
      >= back * longer.minutes * shorter.repetitions
  }
}

// The period can be shortened until the first dependency on the agenda runs out of slack.
proof fn works_down_to(search: Search, longer: Ratio, shorter: Ratio) {
  require search.is_consistent(), search.works_at(longer), not shorter.exceeds(longer)
  require every period in search.agenda.periods() { agenda.is_no_longer(period, shorter) }

  claim search.works_at(shorter)

  chains = search.chains
  prove every f, chain in chains { ticks(search.past_start(f), chain.back, shorter) >= 0 } by {
    later_at_a_shorter_period(search.past_start(f), chain.back, longer, shorter)
  }

  prove every position, d in search.dependencies { is_met(chains, d, shorter) } by {
    prove search.is_current_at(position)
    later_at_a_shorter_period(-minutes_gained(chains, d), -back_gained(chains, d), longer, shorter)
  }
}

// A dependency with no slack can take over as a holder, and no departure moves.
proof fn works_after_holding(
  before: Search,
  after: Search,
  held: [Flight],
  tight: Dependency,
  period: Ratio,
) {
  require before.works_at(period),
    after.dependencies == before.dependencies,
    after.slots == before.slots
  require is_shifted(before.chains, after.chains, held, tight),
    is_tight_at(before.chains, tight, period)

  claim after.works_at(period)
}

proof fn equal_periods_agree(minutes: Int, back: Int, first: Ratio, second: Ratio) {
  require first.is_equal_to(second)

  claim (ticks(minutes, back, first) >= 0) == (ticks(minutes, back, second) >= 0)
  claim (ticks(minutes, back, first) <= 0) == (ticks(minutes, back, second) <= 0)

  prove ticks(minutes, back, first) * second.repetitions
    == ticks(minutes, back, second) * first.repetitions
}

proof fn works_at_an_equal_period(search: Search, first: Ratio, second: Ratio) {
  require search.works_at(first), first.is_equal_to(second)

  claim search.works_at(second)

  chains = search.chains
  prove every f, chain in chains { ticks(search.past_start(f), chain.back, second) >= 0 } by {
    equal_periods_agree(search.past_start(f), chain.back, first, second)
  }

  prove every d in search.dependencies { is_met(chains, d, second) } by {
    equal_periods_agree(minutes_gained(chains, d), back_gained(chains, d), first, second)
  }
}

// Any timetable has to wait for the whole of a flight's chain.
proof fn rival_waits_for_the_chain(search: Search, rival: Rival, flight: Flight) {
  require search.chains_follow_holders(), flight < search.chains.size
  require rival.meets(search.dependencies), every time in rival.departures { time >= 0 }
  require rival.waits_for(search.slots)
  decreases search.ranks.of[flight]

  claim rival.departure(flight) + search.chains[flight].back * rival.period
    >= search.chains[flight].minutes * rival.ticks_per_minute

  if search.parent(flight) is some(parent) { rival_waits_for_the_chain(search, rival, parent) }
}

spec fn Search.gives(self, timetable: Timetable) -> Bool {
  timetable.departures.size == @chains.size and every flight, chain in @chains {
    timetable.departures[flight] == ticks(chain.minutes, chain.back, timetable.ratio())
  }
}

proof fn gives_the_earliest_timetable(search: Search, timetable: Timetable) {
  require search.chains_follow_holders(),
    search.works_at(timetable.ratio()),
    search.gives(timetable)

  claim every d in search.dependencies { timetable.satisfies(d) }
  claim is_earliest(search.dependencies, search.slots, timetable)

  prove every rival: Rival {
    if rival.competes_with(timetable, search.dependencies, search.slots) {
      rival.is_nowhere_ahead_of(timetable)
    }
  } by {
    rival_is_nowhere_ahead(search, timetable, rival)
  }
}

proof fn rival_is_nowhere_ahead(search: Search, timetable: Timetable, rival: Rival) {
  require search.chains_follow_holders(), search.gives(timetable)
  require rival.competes_with(timetable, search.dependencies, search.slots)

  claim rival.is_nowhere_ahead_of(timetable)

  prove every flight, time in timetable.departures {
    rival.departure(flight) * timetable.ticks_per_minute >= time * rival.ticks_per_minute
  } by {
    rival_waits_for_the_chain(search, rival, flight)
  }
}

// Once the agenda is empty, each dependency leads to a chain with more minutes, or else one that
// reaches further back, or else a flight that's later in the order. So none is on a circuit.
proof fn an_empty_agenda_means_no_circuit(search: Search, order: [Flight]) {
  require search.is_consistent(), search.works_at(zero_period())
  require every period in search.agenda.periods() { period is none }
  require is_waiting_order(search.dependencies, order), search.chains.size == order.size

  claim has_no_circuit(search.dependencies)

  heights =
    range_list(0, order.size).map(flight => height(search.chains[flight], place_in(order, flight)))

  circuits.no_circuit_only_climbs(search.dependencies, heights)
}

// One number that's ordered by the minutes, then by the repetitions, and then by the place.
spec fn height(chain: Chain, place: Int) -> Int {
  base = max_chain + 1
  (chain.minutes * base + chain.back) * base + place
}

// The steps run from this flight to the end of `last`, and add up to what the chains say they do.
spec fn Search.leads_from(self, flight: Flight, steps: [Dependency], last: Dependency) -> Bool {
  flight < @chains.size
    and last.from < @chains.size
    and steps.size > 0
    and is_chain(steps)
    and steps[0].from == flight
    and steps[steps.size - 1] == last
    and @chains[flight].minutes + steps.sum(d => d.minutes)
      == @chains[last.from].minutes + last.minutes
    and @chains[flight].back + steps.sum(d => d.back) == @chains[last.from].back + last.back
}

proof fn leads_from_its_parent(
  search: Search,
  flight: Flight,
  steps: [Dependency],
  last: Dependency,
  holder: Size,
) {
  require search.chains_follow_holders(), search.leads_from(flight, steps, last)
  require search.holders[flight] == holder

  spec step = search.dependencies[holder]
  claim search.leads_from(step.from, [step] + steps, last)
}
