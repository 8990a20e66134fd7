import ./model
import ./samples { FineGrid, Links, SlotSteps, slots_of, workable_network_of }

test "the shortest period is the first that the model can meet" (sample: Links, grid: FineGrid) {
  network = workable_network_of(sample)
  expect limit(network, grid)?.period == model.shortest_on_grid(network, grid)
}

test "the circuit is a listed one with the greatest rounded ratio" (sample: Links, grid: FineGrid) {
  network = workable_network_of(sample)
  found = limit(network, grid) else return
  expect model.all_circuits(network).has(found.critical)
  for other in model.all_circuits(network) {
    expect other.sum(d => d.minutes.ceil_div(grid)) * found.critical.sum(d => d.back)
      <= found.critical.sum(d => d.minutes.ceil_div(grid)) * other.sum(d => d.back)
  }
}

test "at each period, the timetable is the model's" (sample: Links, grid: FineGrid) {
  network = workable_network_of(sample)
  for steps in 0..(model.shortest_on_grid(network, grid) else 0) / grid + 4 {
    period = steps * grid
    expected = model.earliest_on_grid(network, grid, period).map(times => {
      Timetable { ticks_per_minute: 1, period, departures: times.map(time => i128(time)) }
    })

    expect timetable_at(network, grid, period) == expected
  }
}

test "from slots, the timetable is the model's" (sample: Links, grid: FineGrid, given: SlotSteps) {
  (network, slots) = (workable_network_of(sample), slots_of(given, grid))
  for steps in 0..(model.shortest_on_grid(network, grid) else 0) / grid + 4 {
    found = timetable_at(network, grid, steps * grid, slots)
    expect found.map(timetable => timetable.departures.map(time => Int(time)))
      == model.earliest_on_grid(network, grid, steps * grid, slots)
  }
}

fn effect_by_hand(edited: Network, grid: Grid) -> Effect {
  minutes = model.shortest_on_grid(edited, grid) else return :no_circuit_left
  :period(Ratio { minutes, repetitions: 1 })
}

test "each effect is what the model finds for the edited list" (sample: Links, grid: FineGrid) {
  network = workable_network_of(sample)
  for i, found in effects(network, grid, :drop, network.dependencies) {
    var edited = copy network
    _ = edited.dependencies.remove(i)
    expect found == effect_by_hand(edited, grid)
  }

  for i, found in effects(network, grid, :add_aircraft, network.dependencies) {
    var edited = copy network
    edited.dependencies[i].back += 1
    is_aircraft = network.dependencies[i].kind == :aircraft
    expect found == if is_aircraft { effect_by_hand(edited, grid) } else { :not_applicable }
  }
}
