// Finds the circuit with the greatest ratio, by the parametric method of Young, Tarjan and Orlin.
//
// Start with a period so long that no repetition waits for an earlier one, and let each flight
// leave as early as it can, from its slot or else from minute 0. Then shorten the period. Whenever
// a dependency runs out of slack, it becomes the one that holds up its flight. Once those
// dependencies close a circuit, the period can't get any shorter.
//
// Each such change makes some flights' chains reach further back, and none less far, so it ends.
part proofs/search_answer, proofs/search_state

import ./adjacency { Adjacency, Groups, lists_arriving, lists_leaving }
import ./agenda { Agenda }
import ./circuits {
  has_each_flight_once, has_no_circuit, is_chain, is_circuit_at, place_in, steps_at,
}
import ./network { Count, Dependency, Flight, max_total, names_known_flights }
import ./optimality { Rival, is_earliest }
import ./ratio { Ratio }
import ./slots { Slots, max_slot, start_of }
import ./timetable { Timetable }

pub data Proposal {
  period: Ratio,
  departures: List<i128>,  // In minutes, multiplied by `period.repetitions`.
  circuit: List<Size>?,    // Positions in the list of dependencies.
}

// This leaves room for added aircraft, rounding and a slot, and four times as much fits in an Int.
const max_chain = 2 * max_total

// A period's minutes are at most those of a chain and one more dependency, so twice `max_chain`.
// That leaves room in an Int to round the period up to a grid.
pub const max_period_minutes = 4 * max_total

pub spec fn totals_fit(dependencies: [Dependency]) -> Bool {
  dependencies.sum(d => d.minutes) + max_slot <= max_chain
    and dependencies.sum(d => d.back) <= max_chain
}

// Each flight comes after those that it waits for within its own repetition.
pub spec fn is_waiting_order(dependencies: [Dependency], order: [Flight]) -> Bool {
  has_each_flight_once(order)
    and names_known_flights(dependencies, order.size)
    and every d in dependencies {
      d.back > 0 or place_in(order, d.from) < place_in(order, d.to)
    }
}

pub spec fn Proposal.timetable(self) -> Timetable {
  Timetable {
    ticks_per_minute: @period.repetitions,
    period: @period.minutes,
    departures: @departures,
  }
}

pub spec fn Proposal.has_right_timetable(self, dependencies: [Dependency], slots: Slots) -> Bool {
  every d in dependencies { @timetable().satisfies(d) }
    and is_earliest(dependencies, slots, @timetable())
    and @timetable().has_room_for_slack()
}

pub spec fn Proposal.has_right_circuit(self, dependencies: [Dependency]) -> Bool {
  positions = @circuit else return has_no_circuit(dependencies) and @period.minutes == 0
  is_circuit_at(dependencies, positions) and has_ratio(steps_at(dependencies, positions), @period)
}

// The totals of these steps fit in an Int, and their ratio is that period.
pub spec fn has_ratio(steps: [Dependency], period: Ratio) -> Bool {
  minutes = steps.sum(step => step.minutes)
  repetitions = steps.sum(step => step.back)
  minutes <= Int.max_value()
    and 0 < repetitions <= Int.max_value()
    and period.minutes * repetitions == minutes * period.repetitions
}

// If a period is wanted, the search stops there, unless a circuit stops it at a longer one.
pub fn propose(
  dependencies: [Dependency],
  order: [Flight],
  wanted: Count? = none,
  slots: Slots = Map(),
) -> Proposal {
  proved require totals_fit(dependencies), is_waiting_order(dependencies, order)

  claim never panics
  claim terminates
  claim result.departures.size == order.size
  claim result.has_right_timetable(dependencies, slots)
  claim if wanted is none or result.circuit is not none { result.has_right_circuit(dependencies) }
  claim if wanted is none { result.period.minutes <= max_period_minutes }
  claim if wanted is some(minutes) {
    whole = Ratio { minutes, repetitions: 1 }
    if result.circuit is none { result.period == whole } else { result.period.exceeds(whole) }
  }

  last_period = Ratio { minutes: wanted else 0, repetitions: 1 }
  var search = Search(dependencies, order, slots)
  spec var reached = starting_period()
  while search.agenda.first() is some(next) {
    invariant search.is_consistent() and search.works_at(reached)
    invariant not last_period.exceeds(reached)
    decreases room_left(search.chains)

    if wanted is not none and not next.period.exceeds(last_period) { break }
    tight = dependencies[next.position]
    prove search.is_current_at(next.position) and is_met(search.chains, tight, reached)
    proof works_down_to(search, reached, next.period)
    spec reached = next.period

    held = search.flights_held_by(tight.to)
    if held.has(tight.from) {
      period = next.period.in_lowest_terms()
      proof works_at_an_equal_period(search, next.period, period)
      proof if wanted is some(minutes) { equal_periods_agree(minutes, 1, next.period, period) }
      return search.proposal(period, search.circuit_closed_by(next.position))
    }

    spec before = search
    search.hold(held, next.position)
    proof works_after_holding(before, search, held, tight, reached)
  }

  proof works_down_to(search, reached, last_period)
  proof if wanted is none { an_empty_agenda_means_no_circuit(search, order) }
  search.proposal(last_period, none)
}

// The totals along the chain of dependencies that holds up a flight, counting from any slot that it
// starts at. At a period p, that flight leaves at `minutes - back * p`.
data Chain { minutes: Int, back: Int }

fn Chain.followed_by(self, dependency: Dependency) -> Chain {
  Chain { minutes: @minutes + dependency.minutes, back: @back + dependency.back }
}

type Search {
  dependencies: [Dependency],
  slots: read Slots,
  leaving: Groups,
  arriving: Groups,
  holders: List<Size?>,  // For each flight, the position of the dependency that holds it up.
  chains: List<Chain>,
  agenda: Agenda,  // The period at which each dependency runs out of slack.
  ranks: ProofOnly<Ranks>,
}
  claim @leaving.flight_count() == @chains.size, @arriving.flight_count() == @chains.size
  claim @holders.size == @chains.size, @ranks.of.size == @chains.size
  claim @agenda.periods().size == @dependencies.size
  claim names_known_flights(@dependencies, @chains.size), totals_fit(@dependencies)
  claim lists_leaving(@leaving, @dependencies), lists_arriving(@arriving, @dependencies)
  claim is_forest(@dependencies, @holders, @ranks)

fn Search.new(dependencies: [Dependency], order: [Flight], slots: Slots) -> Search {
  proved require totals_fit(dependencies), is_waiting_order(dependencies, order)

  claim never panics
  claim result.dependencies == dependencies
    and result.slots == slots
    and result.chains.size == order.size
  claim result.is_consistent() and result.works_at(starting_period())

  Adjacency { leaving, arriving } = Adjacency(order.size, dependencies)
  var search = Search {
    dependencies,
    slots,
    leaving,
    arriving,
    holders: List.filled(order.size, none),
    chains: List.filled_by(order.size, flight => Chain {
      minutes: start_of(flight, slots),
      back: 0,
    }),
    agenda: Agenda(dependencies.size),
    ranks: proof_only(ranks_in(order)),
  }

  for place, flight in order {
    invariant search.chains_follow_holders() and search.has_waited_below(place)

    prove search.ranks.of[flight] == place
    search.wait_within_repetition(flight)
  }

  proof all_chains_fit(search)
  for position in 0..dependencies.size {
    invariant search.agenda.periods().size == dependencies.size

    search.agenda.set(position, search.tight_at(position))
  }

  prove every rank in search.ranks.of { rank < order.size }
  proof works_at_the_start(search)
  search
}

fn Search.wait_within_repetition(edit self, flight: Flight) {
  proved require flight < @chains.size,
    @chains_follow_holders(),
    @has_waited_below(@ranks.of[flight])
  proved require every other, rank in @ranks.of { other == flight or rank != @ranks.of[flight] }
  proved require every d in @dependencies { d.back > 0 or @ranks.of[d.from] < @ranks.of[d.to] }

  claim never panics
  claim @chains_follow_holders() and @has_waited_below((old @ranks).of[flight] + 1)

  for done, position in @arriving.of(flight) {
    invariant is_forest(@dependencies, @holders, @ranks) and @chains_follow_holders()
    invariant @chains[flight].back == 0 and @past_start(flight) >= 0
    invariant every at in @arriving.of(flight)[..done] {
      @dependencies[at].back > 0 or minutes_gained(@chains, @dependencies[at]) <= 0
    }

    proof all_chains_fit(self)
    dependency = @dependencies[position]
    chain = @chains[dependency.from].followed_by(dependency)
    if dependency.back == 0 and chain.minutes > @chains[flight].minutes {
      @chains[flight] = chain
      @holders[flight] = position
    }
  }
}

// The period at which a dependency runs out of slack, or none if it never does.
fn Search.tight_at(self, position: Size) -> Ratio? {
  proved require position < @dependencies.size, @chains_fit()

  claim never panics
  claim is_tight_at(@chains, @dependencies[position], result)

  dependency = @dependencies[position]
  rival = @chains[dependency.from].followed_by(dependency)
  minutes = rival.minutes - @chains[dependency.to].minutes
  repetitions = rival.back - @chains[dependency.to].back
  if minutes >= 0 and repetitions > 0 { Ratio { minutes, repetitions } } else { none }
}

// The flight and all that it holds up, directly or not. Each comes after the one that holds it.
fn Search.flights_held_by(self, flight: Flight) -> List<Flight> {
  proved require flight < @chains.size

  claim never panics
  claim terminates
  claim @is_subtree(result, flight)

  var held: List<Flight> = [flight], visited = 0
  while visited < held.size {
    invariant 0 <= visited <= held.size and @is_part_of_subtree(held, flight)
    invariant every other in 0..@chains.size {
      held.has(other) == (other == flight or @is_child_of(other, held[..visited]))
    }

    decreases @chains.size - visited

    spec (parent, earlier) = (held[visited], held[..visited])
    proof pigeonhole_in_range(held, other => other, 0, @chains.size)
    for done, position in @leaving.of(held[visited]) {
      invariant visited < held.size and held[visited] == parent and held[..visited] == earlier
      invariant @is_part_of_subtree(held, flight)
      invariant every other in 0..@chains.size {
        is_new = @holders[other] is some(at) and @leaving.of(parent)[..done].has(at)
        held.has(other) == (other == flight or @is_child_of(other, earlier) or is_new)
      }

      next = @dependencies[position].to
      proof held_flights_rank_higher(self, parent, flight)
      prove if @holders[next] == position { @parent(next) == parent and not held.has(next) }
      if @holders[next] == position { held.push(next) }
    }

    visited += 1
  }

  held
}

// Has the dependency at `position` hold up the first of these flights, which holds up the rest.
fn Search.hold(edit self, held: [Flight], position: Size) {
  proved require @is_consistent(), @can_hold(held, position)

  claim never panics
  claim @is_consistent()
  claim is_shifted(old @chains, @chains, held, @dependencies[position])
  claim room_left(@chains) < room_left(old @chains)

  spec before = self
  spec tight = @dependencies[position]
  @holders[held[0]] = position
  @ranks = proof_only(@ranks.lifted(held, tight.from))
  proof still_a_forest(before, held, position)
  for done, flight in held {
    invariant is_shifted(before.chains, @chains, held[..done], tight)
    invariant room_left(@chains) <= room_left(before.chains) - done

    holder = @dependencies[@holder_of(flight)]
    prove not held[..done].has(flight) and holder.to == flight
    prove if done == 0 {
      holder == tight
    } else {
      held[..done].has(holder.from)
        and minutes_gained(before.chains, holder) == 0
        and back_gained(before.chains, holder) == 0
    }

    @chains[flight] = @chains[holder.from].followed_by(holder)
  }

  proof chains_still_follow(before, self, held, position)
  proof all_chains_fit(self)
  @reschedule_around(held)
}

fn Search.reschedule_around(edit self, flights: [Flight]) {
  proved require @chains_fit(), every flight in flights { flight < @chains.size }
  proved require @is_current_except_around(flights)

  claim never panics
  claim every position in 0..@dependencies.size { @is_current_at(position) }

  for i, flight in flights {
    invariant @is_current_except_around(flights[i..])

    for done, affected in @arriving.of(flight) {
      invariant every position in @arriving.of(flight)[..done] { @is_current_at(position) }

      @agenda.set(affected, @tight_at(affected))
    }

    for done, affected in @leaving.of(flight) {
      invariant @is_current_except_around(flights[i..])
      invariant every position in @arriving.of(flight) { @is_current_at(position) }
      invariant every position in @leaving.of(flight)[..done] { @is_current_at(position) }

      @agenda.set(affected, @tight_at(affected))
    }
  }
}

fn Search.holder_of(self, flight: Flight) -> Size {
  @holders[flight] else panic("a flight that's held up has a holder")
}

fn Search.circuit_closed_by(self, position: Size) -> List<Size> {
  proved require position < @dependencies.size, @chains_follow_holders()
  proved require @is_held_by(@dependencies[position].from, @dependencies[position].to)

  claim never panics
  claim terminates
  claim is_circuit_at(@dependencies, result)
    and @leads_from(
      @dependencies[position].to,
      steps_at(@dependencies, result),
      @dependencies[position],
    )

  closing = @dependencies[position]
  var positions: List<Size> = [position], flight = closing.from
  spec var steps: List<Dependency> = [closing]
  while flight != closing.to {
    invariant flight < @chains.size and @is_held_by(flight, closing.to)
    invariant steps.size == positions.size and every i, at in positions {
      at < @dependencies.size and steps[steps.size - 1 - i] == @dependencies[at]
    }

    // The steps so far are the end of the circuit, from `flight` on.
    invariant @leads_from(flight, steps, closing)
    decreases @ranks.of[flight]

    holder = @holder_of(flight)
    positions.push(holder)
    proof leads_from_its_parent(self, flight, steps, closing, holder)
    spec steps = [@dependencies[holder]] + steps
    flight = @dependencies[holder].from
  }

  positions.reversed()
}

fn Search.proposal(self, period: Ratio, take circuit: List<Size>?) -> Proposal {
  proved require @is_consistent(), @works_at(period)

  claim never panics
  claim result.period == period and result.circuit == circuit
  claim result.departures.size == @chains.size
  claim result.has_right_timetable(@dependencies, @slots) by {
    gives_the_earliest_timetable(self, result.timetable())
  }

  departures = @chains.map(chain => {
    i128(chain.minutes) * period.repetitions - i128(chain.back) * period.minutes
  })

  Proposal { period, departures, circuit }
}
