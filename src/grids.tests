import ./model
import ./samples { FineGrid, Links, SlotSteps, slots_of, workable_network_of }

test "the shortest period is the first that the model can meet" (sample: Links, grid: FineGrid) {
  network = workable_network_of(sample)
  expect limit(network, grid)?.period == model.shortest_on_grid(network, grid)
}

test "the circuit is a listed one with the greatest rounded ratio" (sample: Links, grid: FineGrid) {
  network = workable_network_of(sample)
  found = limit(network, grid) else return
  expect model.all_circuits(network).has(found.critical)
  for other in model.all_circuits(network) {
    expect other.sum(d => d.minutes.ceil_div(grid)) * found.critical.sum(d => d.back)
      <= found.critical.sum(d => d.minutes.ceil_div(grid)) * other.sum(d => d.back)
  }
}

test "at each period, with slots and without, the timetable is the model's" (
  sample: Links,
  grid: FineGrid,
  given: SlotSteps,
) {
  network = workable_network_of(sample)
  for steps in 0..(model.shortest_on_grid(network, grid) else 0) / grid + 4 {
    period = steps * grid
    for slots in [slots_of(given, grid), Map()] {
      expected = model.earliest_on_grid(network, grid, period, slots).map(times => {
        Timetable { ticks_per_minute: 1, period, departures: times.map(time => i128(time)) }
      })

      expect timetable_at(network, grid, period, slots) == expected
    }
  }
}

fn effect_by_hand(network: Network, grid: Grid, action: Action, position: Size) -> Effect {
  edited = model.edited(network, action, position) else return :not_applicable
  minutes = model.shortest_on_grid(edited, grid) else return :no_circuit_left
  :period(Ratio { minutes, repetitions: 1 })
}

test "each effect is what the model finds for the edited list" (sample: Links, grid: FineGrid) {
  network = workable_network_of(sample)
  for action in Action.all {
    for i, found in effects(network, grid, action, network.dependencies) {
      expect found == effect_by_hand(network, grid, action, i)
    }
  }
}
