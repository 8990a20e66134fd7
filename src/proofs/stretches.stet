// Why one figure serves a whole unbranched stretch.
part of changes

spec fn joined(stretches: [List<Dependency>]) -> [Dependency] { stretches.flat_map(steps => steps) }

spec fn are_right(
  found: [Effect],
  dependencies: [Dependency],
  action: Action,
  connections: [Dependency],
) -> Bool {
  found.size == connections.size
    and every i, d in connections { found[i].is_right_for(dependencies, action, d) }
}

spec fn degree(dependencies: [Dependency], flight: Int) -> Int {
  dependencies.count(d => d.from == flight) + dependencies.count(d => d.to == flight)
}

// Each circuit takes one of these as often as the other.
spec fn share_circuits(dependencies: [Dependency], first: Dependency, second: Dependency) -> Bool {
  every steps: List<Dependency> {
    if is_circuit(dependencies, steps) { steps.count_of(first) == steps.count_of(second) }
  }
}

spec fn is_stretch(dependencies: [Dependency], stretch: [Dependency]) -> Bool {
  every step in stretch {
    dependencies.has(step) and share_circuits(dependencies, stretch[0], step)
  }
}

proof fn stretch_grows(
  dependencies: [Dependency],
  stretch: [Dependency],
  inward: Dependency,
  onward: Dependency,
) {
  require is_stretch(dependencies, stretch), stretch.has(inward), dependencies.has(onward)
  require inward.to == onward.from, degree(dependencies, onward.from) == 2

  claim is_stretch(dependencies, stretch + [onward])

  prove dependencies.count(d => d.from == onward.from) == 1
  prove dependencies.count(d => d.to == onward.from) == 1

  only_match(dependencies, d => d.from == onward.from, onward)
  only_match(dependencies, d => d.to == onward.from, inward)
  prove every steps: List<Dependency> {
    if is_circuit(dependencies, steps) { steps.count_of(inward) == steps.count_of(onward) }
  } by {
    leaves_as_often_as_it_arrives(steps, onward.from)
  }
}

proof fn only_match(dependencies: [Dependency], matches: fn(Dependency) -> Bool, one: Dependency) {
  require dependencies.count(matches) == 1, dependencies.has(one), matches(one)

  claim every d in dependencies { matches(d) == (d == one) }
}

proof fn leaves_as_often_as_it_arrives(steps: [Dependency], flight: Int) {
  require steps.size > 0, is_chain(steps)

  claim steps.count(d => d.from == flight) + Int(steps[steps.size - 1].to == flight)
    == steps.count(d => d.to == flight) + Int(steps[0].from == flight)

  if steps.size > 1 {
    leaves_as_often_as_it_arrives(steps[..steps.size - 1], flight)
  }
}

// The connection is on a line of its own, and an aircraft could be added to it.
spec fn is_editable(dependencies: [Dependency], connection: Dependency) -> Bool {
  is_in_line_order(dependencies)
    and dependencies.has(connection)
    and every d in dependencies { d.back < Int.max_value() }
}

spec fn with_aircraft(connection: Dependency) -> Dependency {
  require connection.back < Int.max_value()

  Dependency { ..connection, back: connection.back + 1 }
}

spec fn edited_at(dependencies: [Dependency], action: Action, at: Dependency) -> [Dependency] {
  require is_editable(dependencies, at)

  edited(dependencies, [Change { action, line: at.line }])
}

proof fn members_after_a_change(dependencies: [Dependency], change: Change, member: Dependency) {
  require has_room(dependencies, [change])

  claim edited(dependencies, [change]).has(member)
    == if member.line == change.line {
      change.action == :add_aircraft and any d in dependencies { member == with_aircraft(d) }
    } else {
      dependencies.has(member)
    }

  if dependencies.size > 0 {
    members_after_a_change(dependencies[..dependencies.size - 1], change, member)
  }
}

proof fn members_after_editing(dependencies: [Dependency], action: Action, at: Dependency) {
  require is_editable(dependencies, at)

  claim every d: Dependency {
    edited_at(dependencies, action, at).has(d)
      == ((dependencies.has(d) and d != at) or (action == :add_aircraft and d == with_aircraft(at)))
  } by {
    members_after_a_change(dependencies, Change { action, line: at.line }, d)
  }
}

proof fn easing_closes_no_circle(dependencies: [Dependency], action: Action, at: Dependency) {
  require is_editable(dependencies, at), has_no_deadlock(dependencies)

  claim has_no_deadlock(edited_at(dependencies, action, at))

  members_after_editing(dependencies, action, at)
}

spec fn replaced(steps: [Dependency], out: Dependency, new: Dependency) -> [Dependency] {
  steps.map(step => if step == out { new } else { step })
}

proof fn totals_after_replacing(steps: [Dependency], out: Dependency, new: Dependency) {
  require out.minutes == new.minutes

  claim replaced(steps, out, new).sum(d => d.minutes) == steps.sum(d => d.minutes)
  claim replaced(steps, out, new).sum(d => d.back)
    == steps.sum(d => d.back) + steps.count_of(out) * (new.back - out.back)
  claim if not steps.has(new) {
    replaced(steps, out, new).count_of(new) == steps.count_of(out)
  }

  if steps.size > 0 { totals_after_replacing(steps[..steps.size - 1], out, new) }
}

// There's a circuit with the same minutes and repetitions as these steps.
spec fn has_circuit_like(dependencies: [Dependency], steps: [Dependency]) -> Bool {
  any twin: List<Dependency> {
    is_circuit(dependencies, twin) and has_same_totals(twin, steps)
  }
}

// A circuit that avoids one of the two avoids the other. One that takes an added aircraft at the
// first could take it just as often at the second.
proof fn circuit_carries_over(
  dependencies: [Dependency],
  action: Action,
  first: Dependency,
  second: Dependency,
  steps: [Dependency],
) {
  require is_editable(dependencies, first), is_editable(dependencies, second)
  require share_circuits(dependencies, first, second)
  require is_circuit(edited_at(dependencies, action, first), steps), steps.size <= max_list_size

  claim has_circuit_like(edited_at(dependencies, action, second), steps)

  members_after_editing(dependencies, action, first)
  members_after_editing(dependencies, action, second)
  if action == :add_aircraft {
    as_listed = replaced(steps, with_aircraft(first), first)
    totals_after_replacing(steps, with_aircraft(first), first)
    totals_after_replacing(as_listed, second, with_aircraft(second))
    prove is_circuit(dependencies, as_listed) and not steps.has(first)
    prove as_listed.count_of(first) == as_listed.count_of(second)
    twin = replaced(as_listed, second, with_aircraft(second))
    prove is_circuit(edited_at(dependencies, action, second), twin)
  }
}

spec fn has_all_circuits_of(larger: [Dependency], smaller: [Dependency]) -> Bool {
  every steps: List<Dependency> {
    if is_circuit(smaller, steps) { has_circuit_like(larger, steps) }
  }
}

proof fn like_circuits_give_one_period(first: [Dependency], second: [Dependency], found: Effect) {
  require has_all_circuits_of(first, second), has_all_circuits_of(second, first)

  claim if found.is_period_of(first) { found.is_period_of(second) }

  unfold found.is_period_of(first)
  unfold found.is_period_of(second)
}

proof fn effect_is_shared(
  dependencies: [Dependency],
  action: Action,
  first: Dependency,
  second: Dependency,
  found: Effect,
) {
  require is_editable(dependencies, first), is_editable(dependencies, second)
  require share_circuits(dependencies, first, second)
  require found.is_period_of(edited_at(dependencies, action, first))

  claim found.is_period_of(edited_at(dependencies, action, second))

  at_first = edited_at(dependencies, action, first)
  at_second = edited_at(dependencies, action, second)

  // The circuits carry over in both directions.
  prove every steps: List<Dependency> {
    if is_circuit(at_first, steps) { has_circuit_like(at_second, steps) }
  } by {
    // From the first connection's edit to the second's, and below, back again.
    circuit_carries_over(dependencies, action, first, second, steps)
  }

  prove every steps: List<Dependency> {
    if is_circuit(at_second, steps) { has_circuit_like(at_first, steps) }
  } by {
    circuit_carries_over(dependencies, action, second, first, steps)
  }

  like_circuits_give_one_period(at_first, at_second, found)
}
