// What a right plan means for a planner who has slots.
part of plans

// The planner could fly this one instead, at the same period.
pub spec fn Plan.allows(self, network: Network, timetable: Timetable, rival: Rival) -> Bool {
  is_flyable(network.dependencies, @request.grid, @slots, rival)
    and rival.period * timetable.ticks_per_minute == timetable.period * rival.ticks_per_minute
}

pub proof fn slots_delay_no_flight_needlessly(network: Network, plan: Plan, rival: Rival) {
  require plan.is_right_for(network)

  claim if plan.schedule is :ready(timetable) and plan.allows(network, timetable, rival) {
    rival.is_nowhere_ahead_of(timetable)
  }
}

pub proof fn no_timetable_keeps_missed_slots(network: Network, plan: Plan, rival: Rival) {
  require plan.is_right_for(network)

  claim if plan.schedule is :misses_slots(miss) { not plan.allows(network, miss.earliest, rival) }

  // It would be no earlier than the earliest timetable, which already misses a slot.
  :misses_slots(miss) = plan.schedule else return
  if plan.allows(network, miss.earliest, rival) {
    prove rival.is_nowhere_ahead_of(miss.earliest) and miss.earliest.waits_for(plan.slots)
  }
}

pub proof fn only_a_longer_period_keeps_missed_slots(network: Network, plan: Plan, rival: Rival) {
  require plan.is_right_for(network)
  require is_flyable(network.dependencies, plan.request.grid, plan.slots, rival)

  claim if plan.schedule is :misses_slots(miss) {
    miss.longer_period_helps and rival.period > miss.earliest.period * rival.ticks_per_minute
  }

  // If its period were no longer, it would work at the one that was tried.
  :misses_slots(miss) = plan.schedule else return
  slower = Rival { ..rival, period: miss.earliest.period * rival.ticks_per_minute }
  no_timetable_keeps_missed_slots(network, plan, slower)
}
