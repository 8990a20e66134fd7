// Why the network with rounded minutes can stand in for the listed one.
part of grids

proof fn rounding_keeps_it_valid(before: Network, grid: Grid, after: Network) {
  require before.is_valid(max_added), before.dependencies.size <= 1 << 48
  require can_round(before.dependencies), after.flights == before.flights
  require after.dependencies == all_rounded(before.dependencies, grid)

  claim after.is_within(max_added, max_rounding)

  rounded_totals(before.dependencies, grid)
}

proof fn rounded_totals(dependencies: [Dependency], grid: Grid) {
  require can_round(dependencies)

  claim all_rounded(dependencies, grid).sum(d => d.minutes)
    <= dependencies.sum(d => d.minutes) + max_grid * dependencies.size
  claim all_rounded(dependencies, grid).sum(d => d.back) == dependencies.sum(d => d.back)

  if dependencies.size > 0 { rounded_totals(dependencies[..dependencies.size - 1], grid) }
}

// The dependency that a rounded step came from.
spec fn unrounded(dependencies: [Dependency], grid: Grid, step: Dependency) -> Dependency {
  require can_round(dependencies)

  claim if all_rounded(dependencies, grid).has(step) {
    dependencies.has(result) and rounded(result, grid) == step
  }

  position = all_rounded(dependencies, grid).find_where(d => d == step) else return step
  dependencies[position]
}

proof fn rounding_closes_no_circle(dependencies: [Dependency], grid: Grid) {
  require can_round(dependencies), has_no_deadlock(dependencies)

  claim has_no_deadlock(all_rounded(dependencies, grid))

  prove every circle: List<Dependency> {
    if is_deadlock(all_rounded(dependencies, grid), circle) { false }
  } by {
    prove is_deadlock(dependencies, circle.map(step => unrounded(dependencies, grid, step)))
  }
}
