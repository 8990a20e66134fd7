// What's true of a search's holders, chains and agenda between its steps.
part of search

// Each flight's number is above its holder's, which shows that the holders form no circuit.
spec data Ranks { of: List<Int> }

spec fn ranks_in(order: [Flight]) -> Ranks {
  Ranks { of: range_list(0, order.size).map(flight => place_in(order, flight)) }
}

// Moves these flights above another, and keeps their order among themselves.
spec fn Ranks.lifted(self, flights: [Flight], above: Int) -> Ranks {
  lift = (@of.get(above) else 0) + 1
  Ranks {
    of: range_list(0, @of.size)
      .map(f => @of[f] + if any held in flights { held == f } { lift } else { 0 }),
  }
}

spec fn is_forest(dependencies: [Dependency], holders: [Size?], ranks: Ranks) -> Bool {
  ranks.of.size == holders.size and every flight, holder in holders {
    ranks.of[flight] >= 0
      and if holder is some(position) {
        dependencies.get(position) is some(d)
          and d.to == flight
          and d.from < holders.size
          and ranks.of[d.from] < ranks.of[flight]
      }
  }
}

// The flight whose dependency holds this one up.
spec fn Search.parent(self, flight: Int) -> Flight? {
  if 0 <= flight < @holders.size and @holders[flight] is some(position) {
    @dependencies[position].from
  } else {
    none
  }
}

spec fn Search.is_held_by(self, flight: Flight, root: Flight) -> Bool {
  decreases @ranks.of.get(flight) else 0

  flight == root or (@parent(flight) is some(parent) and @is_held_by(parent, root))
}

// How much its flight's chain would grow if this dependency held it up.
spec fn minutes_gained(chains: [Chain], d: Dependency) -> Int {
  require d.from < chains.size, d.to < chains.size

  chains[d.from].minutes + d.minutes - chains[d.to].minutes
}

spec fn back_gained(chains: [Chain], d: Dependency) -> Int {
  require d.from < chains.size, d.to < chains.size

  chains[d.from].back + d.back - chains[d.to].back
}

spec fn Search.chains_follow_holders(self) -> Bool {
  every flight, holder in @holders {
    match holder {
      some(position) => minutes_gained(@chains, @dependencies[position]) == 0
        and back_gained(@chains, @dependencies[position]) == 0
      none => @chains[flight].minutes == start_of(flight, @slots) and @chains[flight].back == 0
    }
  }
}

spec fn Search.chains_fit(self) -> Bool {
  every chain in @chains {
    0 <= chain.minutes <= max_chain and 0 <= chain.back <= max_chain
  }
}

// How much further back the chains could still reach. Each step of the search uses some of it.
spec fn room_left(chains: [Chain]) -> Int { chains.sum(chain => max_chain - chain.back) }

spec fn is_tight_at(chains: [Chain], d: Dependency, period: Ratio?) -> Bool {
  require d.from < chains.size, d.to < chains.size

  match period {
    some(ratio) =>
      ratio.minutes == minutes_gained(chains, d) and ratio.repetitions == back_gained(chains, d)
    none => minutes_gained(chains, d) < 0 or back_gained(chains, d) <= 0
  }
}

spec fn Search.is_current_at(self, position: Int) -> Bool {
  require 0 <= position < @dependencies.size

  is_tight_at(@chains, @dependencies[position], @agenda.periods()[position])
}

spec fn Search.is_current_except_around(self, flights: [Flight]) -> Bool {
  every position, d in @dependencies {
    flights.has(d.from) or flights.has(d.to) or @is_current_at(position)
  }
}

// The flights below this rank wait for all that they need within their own repetition, and nothing
// else holds up any flight.
spec fn Search.has_waited_below(self, rank: Int) -> Bool {
  every flight, chain in @chains { chain.back == 0 and @past_start(flight) >= 0 }
    and every flight, holder in @holders { @ranks.of[flight] < rank or holder is none }
    and every d in @dependencies {
      if d.back == 0 and @ranks.of[d.to] < rank { minutes_gained(@chains, d) <= 0 }
    }
}

spec fn Search.is_consistent(self) -> Bool {
  @chains_follow_holders()
    and @chains_fit()
    and every position in 0..@dependencies.size { @is_current_at(position) }
}

// The total of the dependencies that arrive at the flights up to this rank.
spec fn total_up_to(
  dependencies: [Dependency],
  ranks: Ranks,
  rank: Int,
  amount: fn(Dependency) -> Int,
) -> Int {
  dependencies.sum(d => if (ranks.of.get(d.to) else 0) <= rank { amount(d) } else { 0 })
}

// A chain climbs through the ranks, so it takes no dependency twice.
proof fn chain_is_within_totals(search: Search, flight: Flight) {
  require search.chains_follow_holders(), flight < search.chains.size
  decreases search.ranks.of[flight]

  spec rank = search.ranks.of[flight]
  claim 0
    <= search.chains[flight].minutes
    <= max_slot + total_up_to(search.dependencies, search.ranks, rank, d => d.minutes)
    <= max_chain
  claim 0
    <= search.chains[flight].back
    <= total_up_to(search.dependencies, search.ranks, rank, d => d.back)
    <= max_chain

  if search.parent(flight) is some(parent) { chain_is_within_totals(search, parent) }
}

proof fn all_chains_fit(search: Search) {
  require search.chains_follow_holders()

  claim search.chains_fit()

  prove every flight, chain in search.chains {
    0 <= chain.minutes <= max_chain and 0 <= chain.back <= max_chain
  } by {
    chain_is_within_totals(search, flight)
  }
}

proof fn held_flights_rank_higher(search: Search, flight: Flight, root: Flight) {
  require search.is_held_by(flight, root), flight < search.chains.size, root < search.chains.size
  decreases search.ranks.of[flight]

  claim search.ranks.of[flight] >= search.ranks.of[root]

  if flight != root and search.parent(flight) is some(parent) {
    held_flights_rank_higher(search, parent, root)
  }
}

spec fn Search.is_child_of(self, flight: Int, parents: [Flight]) -> Bool {
  @parent(flight) is some(parent) and parents.has(parent)
}

// The root and some of the flights that it holds up, once each, and each after its parent.
spec fn Search.is_part_of_subtree(self, held: [Flight], root: Flight) -> Bool {
  held.size > 0
    and held[0] == root
    and held.all_distinct(flight => flight)
    and every flight in held { flight < @chains.size and @is_held_by(flight, root) }
    and every i in 1..held.size { @is_child_of(held[i], held[..i]) }
}

spec fn Search.is_subtree(self, held: [Flight], root: Flight) -> Bool {
  @is_part_of_subtree(held, root) and every flight in 0..@chains.size {
    held.has(flight) == (flight == root or @is_child_of(flight, held))
  }
}

// The chains of these flights have all gained what the dependency offered, and no others changed.
spec fn is_shifted(before: [Chain], after: [Chain], flights: [Flight], d: Dependency) -> Bool {
  after.size == before.size
    and d.from < before.size
    and d.to < before.size
    and every flight in 0..before.size {
      if flights.has(flight) {
        after[flight].minutes == before[flight].minutes + minutes_gained(before, d)
          and after[flight].back == before[flight].back + back_gained(before, d)
      } else {
        after[flight] == before[flight]
      }
    }
}

spec fn Search.can_hold(self, held: [Flight], position: Size) -> Bool {
  position < @dependencies.size
    and @is_subtree(held, @dependencies[position].to)
    and not held.has(@dependencies[position].from)
    and back_gained(@chains, @dependencies[position]) > 0
}

proof fn still_a_forest(search: Search, held: [Flight], position: Size) {
  require search.can_hold(held, position)

  claim is_forest(
    search.dependencies,
    search.holders.with_item_at(held[0], position),
    search.ranks.lifted(held, search.dependencies[position].from),
  )
}

proof fn chains_still_follow(before: Search, after: Search, held: [Flight], position: Size) {
  require before.can_hold(held, position), before.chains_follow_holders()
  require after.dependencies == before.dependencies, after.slots == before.slots
  require after.holders == before.holders.with_item_at(held[0], position)
  require is_shifted(before.chains, after.chains, held, before.dependencies[position])

  claim after.chains_follow_holders()
}
