// Gives a list's flights the numbers that they would have if it declared nothing.
import ./network {
  Appearance, Count, Dependency, Flight, Kind, Network, has_flight, is_numbered_in_order,
}

// A dependency as it's read, before its flights have their numbers.
pub data Draft {
  line: Size,
  kind: Kind,
  from: Appearance,
  to: Appearance,
  minutes: Count,
  back: Count,
}

pub spec fn uses_known_names(drafts: [Draft], name_count: Int) -> Bool {
  every d in drafts { Int(d.from) < name_count and Int(d.to) < name_count }
}

// It has each of these flights once, with the same dependencies between them.
pub spec fn is_numbered_from(network: Network, names: [Text], drafts: [Draft]) -> Bool {
  Network { flights, appearances, dependencies } = network
  flights.size == names.size
    and appearances.size == names.size
    and appearances.all_distinct(appearance => Int(appearance))
    and every flight, appearance in appearances {
      Int(appearance) < names.size and flights[flight] == names[Int(appearance)]
    }
    and dependencies.size == drafts.size
    and every i, d in dependencies { comes_from(d, drafts[i], appearances) }
}

spec fn comes_from(d: Dependency, draft: Draft, appearances: [Appearance]) -> Bool {
  Dependency { line, kind, from, to, minutes, back } = d
  from < appearances.size
    and to < appearances.size
    and draft == Draft { line, kind, from: appearances[from], to: appearances[to], minutes, back }
}

// The names are in order of appearance. A flight that no draft names comes after all the others.
pub fn numbered(names: [Text], drafts: [Draft]) -> Network {
  proved require uses_known_names(drafts, names.size)

  claim is_numbered_from(result, names, drafts)
  claim is_numbered_in_order(result.dependencies)
  claim result.dependencies.sum(d => d.minutes) == drafts.sum(d => d.minutes)
  claim result.dependencies.sum(d => d.back) == drafts.sum(d => d.back)

  var numbering = Numbering { flights: List.filled(names.size, none), appearances: [] }
  var dependencies = List<Dependency>()
  dependencies.reserve(drafts.size)
  for i, draft in drafts {
    invariant dependencies.size == i
    invariant every at, d in dependencies { comes_from(d, drafts[at], numbering.appearances) }
    invariant every flight in 0..numbering.appearances.size { has_flight(dependencies, flight) }
    invariant is_numbered_in_order(dependencies)

    Draft { line, kind, minutes, back, .. } = draft
    from = numbering.flight_for(draft.from)
    to = numbering.flight_for(draft.to)
    dependencies.push(Dependency { line, kind, from, to, minutes, back })
  }

  for i in 0..names.size {
    invariant every done in 0..i { numbering.flights[done] is not none }

    _ = numbering.flight_for(Appearance(i))
  }

  // Flights and appearances pair off, so there are as many of each.
  proof pigeonhole_in_range(numbering.appearances, appearance => Int(appearance), 0, names.size)
  proof pigeonhole_in_range(
    numbering.flights,
    flight => flight else 0,
    0,
    numbering.appearances.size,
  )
  flights = numbering.appearances.map(appearance => copy names[Int(appearance)])
  Network { flights, appearances: numbering.appearances, dependencies }
}

// The flight that each appearance has been given so far, and the appearance of each such flight.
type Numbering { flights: List<Flight?>, appearances: List<Appearance> }
  claim every flight, appearance in @appearances {
    Int(appearance) < @flights.size and @flights[Int(appearance)] == flight
  }
  claim every i, given in @flights {
    if given is some(flight) {
      flight < @appearances.size and Int(@appearances[flight]) == i
    }
  }

fn Numbering.flight_for(edit self, appearance: Appearance) -> Flight {
  if @flights[Int(appearance)] is some(known) { return known }

  flight = @appearances.size
  @flights[Int(appearance)] = flight
  @appearances.push(appearance)
  flight
}
