// Gives a list's flights the numbers that they would have if it declared nothing.
import ./network {
  Dependency, Flight, Network, has_flight, is_numbered_in_order, names_known_flights,
}

// It has each of these flights once, with the same dependencies between them.
pub spec fn is_renumbering(network: Network, names: [Text], dependencies: [Dependency]) -> Bool {
  Network { flights, places, .. } = network
  flights.size == names.size
    and places.size == names.size
    and places.all_distinct(place => place)
    and every flight, place in places { place < names.size and flights[flight] == names[place] }
    and network.dependencies.size == dependencies.size
    and every i, d in network.dependencies { is_renumbered(d, dependencies[i], places) }
}

spec fn is_renumbered(d: Dependency, original: Dependency, places: [Size]) -> Bool {
  d.from < places.size
    and d.to < places.size
    and original == Dependency { ..d, from: places[d.from], to: places[d.to] }
}

// These dependencies refer to flights by their places in `names`. A flight that none of them
// names comes after all the others.
pub fn renumber(names: [Text], take dependencies: List<Dependency>) -> Network {
  proved require names_known_flights(dependencies, names.size)

  claim is_renumbering(result, names, old dependencies)
  claim is_numbered_in_order(result.dependencies)
  claim result.dependencies.sum(d => d.minutes) == (old dependencies).sum(d => d.minutes)
  claim result.dependencies.sum(d => d.back) == (old dependencies).sum(d => d.back)

  spec original = dependencies
  var numbering = Numbering { numbers: List.filled(names.size, none), places: [] }
  for i in 0..dependencies.size {
    invariant every at in 0..i {
      is_renumbered(dependencies[at], original[at], numbering.places)
    }

    invariant every flight in 0..numbering.places.size { has_flight(dependencies[..i], flight) }
    invariant is_numbered_in_order(dependencies[..i])

    dependencies[i].from = numbering.number_for(dependencies[i].from)
    dependencies[i].to = numbering.number_for(dependencies[i].to)
  }

  for place in 0..names.size {
    invariant every done in 0..place { numbering.numbers[done] is not none }

    _ = numbering.number_for(place)
  }

  // Numbers and places pair off, so there are as many of each.
  proof pigeonhole_in_range(numbering.places, place => place, 0, names.size)
  proof pigeonhole_in_range(numbering.numbers, number => number else 0, 0, numbering.places.size)
  flights = numbering.places.map(place => copy names[place])
  Network { flights, places: numbering.places, dependencies }
}

// The number that each place has been given so far, and the place of each such number.
type Numbering { numbers: List<Flight?>, places: List<Size> }
  claim every flight, place in @places { place < @numbers.size and @numbers[place] == flight }
  claim every place, number in @numbers {
    if number is some(flight) { flight < @places.size and @places[flight] == place }
  }

fn Numbering.number_for(edit self, place: Size) -> Flight {
  if @numbers[place] is some(known) { return known }

  flight = @places.size
  @numbers[place] = flight
  @places.push(place)
  flight
}
