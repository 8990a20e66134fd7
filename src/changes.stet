// Adding an aircraft or dropping a connection, and what that does to the period.
part proofs/changes, proofs/stretches

import graph
import parallel
import ./circuits { has_no_circuit, has_same_totals, is_chain, is_circuit, positions_around }
import ./network {
  Dependency, Network, is_in_line_order, links, max_added, max_list_size, max_rounding,
}
import ./optimality
import ./ratio { Ratio }
import ./solver { has_no_deadlock }

// A spare aircraft lets a flight take the one that arrived a repetition earlier.
pub type Action = add_aircraft | drop

pub data Change { action: Action, line: Size }

// `eased` joins the same flights, and asks no more of them.
pub spec fn is_no_stricter(eased: Dependency, original: Dependency) -> Bool {
  eased.from == original.from
    and eased.to == original.to
    and eased.minutes == original.minutes
    and eased.back >= original.back
}

pub spec fn only_eases(before: [Dependency], after: [Dependency]) -> Bool {
  every eased in after {
    any original in before { is_no_stricter(eased, original) }
  }
}

// The aircraft that these changes add still leave each BACK within an Int.
pub spec fn has_room(dependencies: [Dependency], changes: [Change]) -> Bool {
  every d in dependencies { d.back + changes.size <= Int.max_value() }
}

// The list as its planner would edit it by hand: the dropped lines go, and each other line's BACK
// grows by the number of aircraft that are added there.
pub spec fn edited(dependencies: [Dependency], changes: [Change]) -> [Dependency] {
  require has_room(dependencies, changes)

  claim only_eases(dependencies, result)

  last = dependencies.last() else return []
  earlier = edited(dependencies[..dependencies.size - 1], changes)
  if changes.has(Change { action: :drop, line: last.line }) { return earlier }
  added = changes.count_of(Change { action: :add_aircraft, line: last.line })
  earlier + [Dependency { ..last, back: last.back + added }]
}

pub fn apply(take network: Network, change: Change) -> Network {
  proved require has_room(network.dependencies, [change])

  claim never panics
  claim result.flights == old network.flights, result.appearances == old network.appearances
  claim result.dependencies == edited(old network.dependencies, [change])
  claim only_eases(old network.dependencies, result.dependencies)
  claim every d in old network.dependencies { d.line == change.line or result.dependencies.has(d) }

  dependencies = match change.action {
    :add_aircraft => network.dependencies.map(d => {
      if d.line == change.line { Dependency { ..d, back: d.back + 1 } } else { d }
    })
    :drop => network.dependencies.filter(d => d.line != change.line)
  }

  Network { ..network, dependencies }
}

pub type Refusal = no_such_line(Size) | not_an_aircraft(Size)

// The line has a connection, which is an aircraft's unless it's to be dropped.
pub spec fn can_make(dependencies: [Dependency], change: Change) -> Bool {
  dependencies.first_where(d => d.line == change.line) is some(connection)
    and (change.action == :drop or connection.kind == :aircraft)
}

// Makes the changes that a planner asked for, which name lines of the list as it was written.
pub fn apply_all(listed: Network, requested: [Change]) -> Network {
  proved require listed.is_valid(added_aircraft: 0)

  claim never panics
  claim succeeds == every change in requested { can_make(listed.dependencies, change) }
  claim if fails :no_such_line(line) {
    every d in listed.dependencies { d.line != line }
  }

  claim if fails :not_an_aircraft(line) {
    any d in listed.dependencies { d.line == line and d.kind != :aircraft }
  }

  claim if succeeds {
    result.flights == listed.flights
      and result.appearances == listed.appearances
      and result.dependencies == edited(listed.dependencies, requested)
      and result.is_valid(added_aircraft: requested.size)
  }

  var network = copy listed
  for done, change in requested {
    invariant network.dependencies == edited(listed.dependencies, requested[..done])

    connection = listed.dependencies.first_where(d => d.line == change.line)
      else fail Refusal.no_such_line(change.line)
    if not change.action.applies_to(connection) { fail Refusal.not_an_aircraft(change.line) }
    prove requested[..done + 1] == requested[..done] + [change]
    proof one_more_edit(listed.dependencies, requested[..done], change)
    network = apply(network, change)
  }

  proof edits_keep_it_valid(listed, requested, network, 0, 0)
  network
}

pub type Effect =
  | period(Ratio)
  | no_circuit_left
  | not_applicable  // An aircraft can't be added to a connection of crew or passengers.

pub spec fn Effect.is_period_of(self, dependencies: [Dependency]) -> Bool {
  opaque
  match self {
    :period(ratio) => optimality.is_greatest_ratio(dependencies, ratio)
    :no_circuit_left => has_no_circuit(dependencies)
    :not_applicable => false
  }
}

// This is what the planner would get by editing that connection's line.
pub spec fn Effect.is_right_for(
  self,
  dependencies: [Dependency],
  action: Action,
  connection: Dependency,
) -> Bool {
  if action == :add_aircraft and connection.kind != :aircraft { return self == :not_applicable }
  change = Change { action, line: connection.line }
  has_room(dependencies, [change]) and @is_period_of(edited(dependencies, [change]))
}

// What the action would do at each of these connections, by itself.
pub fn effects(network: Network, action: Action, connections: [Dependency]) -> List<Effect> {
  proved require network.is_within(max_added, max_rounding),
    every d in connections { network.dependencies.has(d) }
  proved require has_no_deadlock(network.dependencies)

  claim result.size == connections.size
  claim every i, d in connections { result[i].is_right_for(network.dependencies, action, d) }

  stretches = unbranched_stretches(network, connections)
  found = parallel.map(stretches, stretch => effect(network, action, stretch))

  var all = List<Effect>()
  for i, stretch in stretches {
    spec earlier = joined(stretches[..i])

    for at, step in stretch {
      invariant are_right(all, network.dependencies, action, earlier + stretch[..at])

      all.push(if action.applies_to(step) { found[i] } else { :not_applicable })
    }
  }

  all
}

// Groups consecutive connections that meet at a flight which has no others. They lie on the same
// circuits, so a change has the same effect at each, and it only has to be solved once.
fn unbranched_stretches(network: Network, connections: [Dependency]) -> List<List<Dependency>> {
  proved require network.is_within(max_added, max_rounding),
    every d in connections { network.dependencies.has(d) }

  claim never panics
  claim joined(result) == connections
  claim every stretch in result { is_stretch(network.dependencies, stretch) }

  var degrees = List.filled(network.flights.size, 0)
  for done, dependency in network.dependencies {
    invariant every flight, n in degrees { n == degree(network.dependencies[..done], flight) }

    degrees[dependency.from] += 1
    degrees[dependency.to] += 1
  }

  var stretches = List<List<Dependency>>()
  for i, step in connections {
    invariant joined(stretches) == connections[..i]
    invariant every stretch in stretches { is_stretch(network.dependencies, stretch) }
    invariant i == 0 or (stretches.last() is some(latest) and latest.has(connections[i - 1]))

    continues = i > 0 and connections[i - 1].to == step.from and degrees[step.from] == 2
    proof if continues {
      stretch_grows(network.dependencies, stretches[stretches.size - 1], connections[i - 1], step)
    }

    if continues { stretches[stretches.size - 1].push(step) } else { stretches.push([step]) }
  }

  stretches
}

fn effect(network: Network, action: Action, stretch: [Dependency]) -> Effect {
  proved require network.is_within(max_added, max_rounding),
    is_stretch(network.dependencies, stretch)
  proved require has_no_deadlock(network.dependencies)

  claim never panics except [links, positions_around, graph.Graph.checked]
  claim terminates
  claim every step in stretch {
    if action.applies_to(step) { result.is_right_for(network.dependencies, action, step) }
  }

  connection = stretch.first_where(step => action.applies_to(step)) else return :not_applicable
  changed = apply(network, Change { action, line: connection.line })
  proof edits_keep_it_valid(
    network,
    [Change { action, line: connection.line }],
    changed,
    max_added,
    max_rounding,
  )
  proof easing_closes_no_circle(network.dependencies, action, connection)
  :workable(solution) = solver.solve(changed) else panic("a change never closes a circle")
  found = period_of(solution)
  prove every step in stretch {
    if action.applies_to(step) { found.is_right_for(network.dependencies, action, step) }
  } by {
    effect_is_shared(network.dependencies, action, connection, step, found)
  }

  found
}

fn period_of(solution: solver.Solution) -> Effect {
  claim every dependencies: List<Dependency> {
    if solution.solves(dependencies) { result.is_period_of(dependencies) }
  } by {
    optimality.period_is_the_greatest_ratio(dependencies, solution)
  }

  if solution.critical is none { :no_circuit_left } else { :period(solution.timetable.ratio()) }
}

fn Action.applies_to(self, connection: Dependency) -> Bool {
  self == :drop or connection.kind == :aircraft
}
