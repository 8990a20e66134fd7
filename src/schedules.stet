// The timetable at one period, and if it misses its slots, whether any period can keep them.
part proofs/schedules

import ./grids { Grid, suits }
import ./network { Count, Dependency, Network, max_added }
import ./optimality { Rival }
import ./slots { Slots }
import ./solver { has_no_deadlock }
import ./timetable { Timetable }

pub type Schedule =
  | ready(Timetable)
  | too_short  // No timetable works at the chosen period.
  | misses_slots(Miss)

pub data Miss {
  earliest: Timetable,        // Even in this, some flight leaves after its slot.
  longer_period_helps: Bool,  // If it's false, no period at all keeps the slots.
}

// It works, on any grid, from minute 0, and each flight with a slot leaves exactly at it.
pub spec fn is_flyable(
  dependencies: [Dependency],
  grid: Grid?,
  slots: Slots,
  rival: Rival,
) -> Bool {
  rival.meets(dependencies)
    and (if grid is some(step) { grids.is_on(step, rival) })
    and every time in rival.departures { time >= 0 }
    and every flight, minute in slots { rival.departure(flight) == minute * rival.ticks_per_minute }
}

// Some timetable keeps all of the slots, at some period, however long.
pub spec fn can_keep(dependencies: [Dependency], grid: Grid?, slots: Slots) -> Bool {
  any rival: Rival { is_flyable(dependencies, grid, slots, rival) }
}

pub fn at_period(network: Network, grid: Grid?, period: Count, slots: Slots) -> Schedule {
  proved require network.is_valid(max_added), has_no_deadlock(network.dependencies)
  proved require suits(network, grid, slots), if grid is some(step) { period % step == 0 }

  earliest = earliest_at(network, grid, period, slots) else return :too_short
  if is_on_time(earliest, slots) { return :ready(earliest) }
  :misses_slots(Miss { earliest, longer_period_helps: some_period_keeps(network, grid, slots) })
}

// A long enough period meets every dependency that reaches back, and no period eases the others.
fn some_period_keeps(network: Network, grid: Grid?, slots: Slots) -> Bool {
  proved require network.is_valid(max_added), has_no_deadlock(network.dependencies)
  proved require suits(network, grid, slots)

  claim result == can_keep(network.dependencies, grid, slots)

  immediate = Network { ..network, dependencies: network.dependencies.filter(d => d.back == 0) }
  earliest = earliest_at(immediate, grid, 0, slots) else panic("the network is impossible")
  proof if earliest.keeps(slots) {
    a_long_period_keeps(network.dependencies, grid, slots, earliest)
  }

  // At any period, a timetable meets the immediate dependencies, so it's no earlier than this one.
  prove every rival: Rival {
    if is_flyable(network.dependencies, grid, slots, rival) { earliest.keeps(slots) }
  } by {
    prove is_flyable(immediate.dependencies, grid, slots, Rival { ..rival, period: 0 })
  }

  is_on_time(earliest, slots)
}

fn earliest_at(network: Network, grid: Grid?, period: Count, slots: Slots) -> Timetable? {
  proved require network.is_valid(max_added), has_no_deadlock(network.dependencies)
  proved require suits(network, grid, slots), if grid is some(step) { period % step == 0 }

  step = grid else return solver.timetable_at(network, period, slots)
  grids.timetable_at(network, step, period, slots)
}

fn is_on_time(timetable: Timetable, slots: Slots) -> Bool {
  slots.all((flight, minute) => timetable.departures[flight] == minute)
}
