// Why the network with rounded minutes can stand in for the listed one.
part of grids

// ---- Rounding keeps the totals in range ----

proof fn rounding_keeps_it_valid(before: Network, grid: Grid, after: Network) {
  require before.is_valid(max_added), before.dependencies.size <= max_list_size
  require can_round(before.dependencies), after.flights == before.flights
  require after.dependencies == all_rounded(before.dependencies, grid)

  claim after.is_within(max_added, max_rounding)

  rounded_totals(before.dependencies, grid)
}

proof fn rounded_totals(dependencies: [Dependency], grid: Grid) {
  require can_round(dependencies)

  claim all_rounded(dependencies, grid).sum(d => d.minutes)
    <= dependencies.sum(d => d.minutes) + max_grid * dependencies.size
  claim all_rounded(dependencies, grid).sum(d => d.back) == dependencies.sum(d => d.back)

  if dependencies.size > 0 { rounded_totals(dependencies[..dependencies.size - 1], grid) }
}

// ---- Rounding makes no circle or circuit, and loses none ----

// The dependency that a rounded step came from.
spec fn unrounded(dependencies: [Dependency], grid: Grid, step: Dependency) -> Dependency {
  require can_round(dependencies)

  claim if all_rounded(dependencies, grid).has(step) {
    dependencies.has(result) and rounded(result, grid) == step
  }

  position = all_rounded(dependencies, grid).find_where(d => d == step) else return step
  dependencies[position]
}

proof fn rounding_closes_no_circle(dependencies: [Dependency], grid: Grid) {
  require can_round(dependencies), has_no_deadlock(dependencies)

  claim has_no_deadlock(all_rounded(dependencies, grid))

  prove every circle: List<Dependency> {
    if is_deadlock(all_rounded(dependencies, grid), circle) { false }
  } by {
    prove is_deadlock(dependencies, circle.map(step => unrounded(dependencies, grid, step)))
  }
}

proof fn rounding_makes_no_circuit(dependencies: [Dependency], grid: Grid) {
  require can_round(dependencies)

  claim if has_no_circuit(dependencies) { has_no_circuit(all_rounded(dependencies, grid)) }

  prove every steps: List<Dependency> {
    if is_circuit(all_rounded(dependencies, grid), steps) {
      is_circuit(dependencies, steps.map(step => unrounded(dependencies, grid, step)))
    }
  }
}

proof fn rounding_keeps_each_circuit(dependencies: [Dependency], grid: Grid) {
  require can_round(dependencies)

  claim if has_no_circuit(all_rounded(dependencies, grid)) { has_no_circuit(dependencies) }

  prove every steps: List<Dependency> {
    if is_circuit(dependencies, steps) {
      is_circuit(all_rounded(dependencies, grid), all_rounded(steps, grid))
    }
  }
}

// ---- Timetables on the grid ----

proof fn multiples_add_up(grid: Grid, later: Int, back: Int, period: Int, earlier: Int) {
  require later % grid == 0, period % grid == 0, earlier % grid == 0

  claim (later + back * period - earlier) % grid == 0
}

// A wait on the grid that's long enough for the listed minutes is long enough for the rounded ones.
proof fn rivals_meet_rounded(dependencies: [Dependency], grid: Grid) {
  require can_round(dependencies)

  claim every rival: Rival {
    if is_on(grid, rival) and rival.meets(dependencies) {
      rival.meets(all_rounded(dependencies, grid))
    }
  } by {
    rival_meets_rounded(dependencies, grid, rival)
  }
}

proof fn rival_meets_rounded(dependencies: [Dependency], grid: Grid, rival: Rival) {
  require can_round(dependencies), is_on(grid, rival), rival.meets(dependencies)

  claim rival.meets(all_rounded(dependencies, grid))

  prove every d in dependencies { wait(rival, d) >= rounded(d, grid).minutes } by {
    multiples_add_up(grid, rival.departure(d.to), d.back, rival.period, rival.departure(d.from))
  }
}

spec fn wait(rival: Rival, d: Dependency) -> Int {
  rival.departure(d.to) + d.back * rival.period - rival.departure(d.from)
}

// The last minute on the grid that isn't after this tick.
spec fn moved_back(time: Int, ticks_per_minute: Positive, grid: Grid) -> Int {
  claim if time >= 0 {
    result >= 0
      and result % grid == 0
      and result * ticks_per_minute <= time < (result + grid) * ticks_per_minute
  }

  time / (ticks_per_minute * grid) * grid
}

spec fn moved_onto(grid: Grid, timetable: Timetable, period: Int) -> Rival {
  departures =
    timetable.departures.map(time => moved_back(Int(time), timetable.ticks_per_minute, grid))
  Rival { ticks_per_minute: 1, period, departures }
}

// A timetable for the rounded minutes still works if each flight moves back onto the grid, and its
// period is lengthened to one on the grid.
proof fn it_can_move_onto_the_grid(
  dependencies: [Dependency],
  grid: Grid,
  timetable: Timetable,
  period: Int,
) {
  require can_round(dependencies),
    every d in all_rounded(dependencies, grid) { timetable.satisfies(d) }
  require every time in timetable.departures { time >= 0 }
  require period % grid == 0, period * timetable.ticks_per_minute >= timetable.period

  spec rival = moved_onto(grid, timetable, period)
  claim is_on(grid, rival)
    and rival.meets(all_rounded(dependencies, grid))
    and rival.meets(dependencies)

  prove every d in dependencies { wait(rival, d) >= rounded(d, grid).minutes } by {
    one_wait_moves(rounded(d, grid), grid, timetable, period)
  }
}

proof fn one_wait_moves(d: Dependency, grid: Grid, timetable: Timetable, period: Int) {
  require timetable.satisfies(d),
    d.minutes % grid == 0,
    every time in timetable.departures { time >= 0 }
  require period % grid == 0, period * timetable.ticks_per_minute >= timetable.period

  spec rival = moved_onto(grid, timetable, period)
  claim wait(rival, d) >= d.minutes

  ticks = timetable.ticks_per_minute

  // A longer period can only lengthen the wait.
  mul_monotonic(timetable.period, period * ticks, d.back)
  prove (wait(rival, d) + grid) * ticks > d.minutes * ticks
  multiples_add_up(grid, rival.departure(d.to), d.back, period, rival.departure(d.from))
}

// If a flight were off the grid, it could leave earlier.
proof fn earliest_is_on_the_grid(
  dependencies: [Dependency],
  grid: Grid,
  slots: Slots,
  timetable: Timetable,
) {
  require can_round(dependencies),
    every d in all_rounded(dependencies, grid) { timetable.satisfies(d) }
  require is_earliest(all_rounded(dependencies, grid), slots, timetable)
  require every flight, minute in slots {
    flight < timetable.departures.size and minute % grid == 0
  }

  require timetable.ticks_per_minute == 1, timetable.period % grid == 0

  claim every time in timetable.departures { time % grid == 0 }

  it_can_move_onto_the_grid(dependencies, grid, timetable, timetable.period)
}

// ---- The period on the grid ----

proof fn period_is_the_shortest(
  dependencies: [Dependency],
  grid: Grid,
  solution: Solution,
  period: Int,
) {
  require can_round(dependencies), solution.solves(all_rounded(dependencies, grid))
  require every time in solution.timetable.departures { time >= 0 }
  require is_period_for(solution.timetable.ratio(), grid, period)

  claim is_shortest_on(grid, dependencies, period)

  it_can_move_onto_the_grid(dependencies, grid, solution.timetable, period)
  prove every rival: Rival {
    if is_on(grid, rival) and rival.meets(dependencies) and rival.period >= grid {
      rival.period >= period
    }
  } by {
    rival_meets_rounded(dependencies, grid, rival)
    optimality.no_shorter_period_works(all_rounded(dependencies, grid), solution, rival)
  }
}

proof fn periods_agree(dependencies: [Dependency], grid: Grid, first: Int, second: Int) {
  claim every one: Ratio {
    every other: Ratio {
      if is_greatest_ratio(dependencies, one)
          and is_period_for(one, grid, first)
          and is_greatest_ratio(dependencies, other)
          and is_period_for(other, grid, second) {
        first == second
      }
    }
  } by {
    // The ratios are equal, so neither period is longer than the other.
    optimality.greatest_ratio_is_unique(dependencies, one, other)
    periods_are_in_order(grid, one, first, other, second)
    periods_are_in_order(grid, other, second, one, first)
  }
}

proof fn periods_are_in_order(grid: Grid, low: Ratio, first: Int, high: Ratio, second: Int) {
  require low.minutes * high.repetitions <= high.minutes * low.repetitions
  require is_period_for(low, grid, first), is_period_for(high, grid, second)

  claim first <= second

  prove low.minutes <= second * low.repetitions
}

proof fn a_circuit_needs_its_period(
  dependencies: [Dependency],
  circuit: [Dependency],
  grid: Grid,
  needed: Int,
  period: Int,
) {
  require is_circuit(dependencies, circuit), circuit.sum(step => step.back) > 0

  claim every own: Ratio {
    every greatest: Ratio {
      if excess(circuit, own) == 0
          and is_period_for(own, grid, needed)
          and is_greatest_ratio(dependencies, greatest)
          and is_period_for(greatest, grid, period) {
        needed <= period
      }
    }
  } by {
    ordered_through(
      own,
      circuit.sum(step => step.minutes),
      circuit.sum(step => step.back),
      greatest,
    )
    periods_are_in_order(grid, own, needed, greatest, period)
  }
}

// ---- The effects of changes ----

spec fn is_rounded_from(exact: Effect, grid: Grid, shown: Effect) -> Bool {
  :period(ratio) = exact else return shown == exact
  shown is :period(whole) and whole.repetitions == 1 and is_period_for(ratio, grid, whole.minutes)
}

proof fn rounding_commutes_with_edits(dependencies: [Dependency], grid: Grid, edits: [Change]) {
  require can_round(dependencies), has_room(dependencies, edits)

  claim can_round(edited(dependencies, edits))
    and has_room(all_rounded(dependencies, grid), edits)
    and all_rounded(edited(dependencies, edits), grid)
      == edited(all_rounded(dependencies, grid), edits)

  if dependencies.size > 0 {
    rounding_commutes_with_edits(dependencies[..dependencies.size - 1], grid, edits)
  }
}

proof fn effect_carries_over(
  dependencies: [Dependency],
  grid: Grid,
  action: Action,
  at: Dependency,
  exact: Effect,
  shown: Effect,
) {
  require can_round(dependencies),
    dependencies.has(at),
    every d in dependencies { d.back < Int.max_value() }
  require exact.is_right_for(all_rounded(dependencies, grid), action, rounded(at, grid))
  require is_rounded_from(exact, grid, shown)

  claim is_effect_on(grid, shown, dependencies, action, at)

  change = Change { action, line: at.line }
  rounding_commutes_with_edits(dependencies, grid, [change])
  rounding_keeps_each_circuit(edited(dependencies, [change]), grid)
}
