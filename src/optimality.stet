// Why a solution can't be improved on. These are proofs, and none of them runs.
import ./changes { Change, Effect, apply, edited, has_room, only_eases }
import ./circuits { is_chain, is_circuit }
import ./network { Dependency, Network }
import ./ratio { Ratio, ordered_through }
import ./slots { Slots }
import ./solver { Solution }
import ./timetable { Timetable }

// Any timetable at all, with no limit on the size of its numbers or on how fine its ticks are.
pub spec data Rival { ticks_per_minute: Int, period: Int, departures: List<Int> }

pub spec fn Rival.departure(self, flight: Int) -> Int { @departures.get(flight) else 0 }

// This only asks about one repetition, so what can't meet it can't work in all of them.
pub spec fn Rival.meets(self, dependencies: [Dependency]) -> Bool {
  @ticks_per_minute > 0 and every d in dependencies {
    @departure(d.to) + d.back * @period >= @departure(d.from) + d.minutes * @ticks_per_minute
  }
}

pub spec fn Rival.waits_for(self, slots: Slots) -> Bool {
  every flight, minute in slots { @departure(flight) >= minute * @ticks_per_minute }
}

// It works at the same period, and has no flight before minute 0 or before its slot.
pub spec fn Rival.competes_with(
  self,
  timetable: Timetable,
  dependencies: [Dependency],
  slots: Slots,
) -> Bool {
  @meets(dependencies)
    and @waits_for(slots)
    and @period * timetable.ticks_per_minute == timetable.period * @ticks_per_minute
    and every time in @departures { time >= 0 }
}

pub spec fn Rival.is_nowhere_ahead_of(self, timetable: Timetable) -> Bool {
  every flight, time in timetable.departures {
    @departure(flight) * timetable.ticks_per_minute >= time * @ticks_per_minute
  }
}

// Each flight leaves as early as it can, from its slot or else from minute 0.
pub spec fn is_earliest(dependencies: [Dependency], slots: Slots, timetable: Timetable) -> Bool {
  every time in timetable.departures { time >= 0 }
    and timetable.waits_for(slots)
    and every rival: Rival {
      if rival.competes_with(timetable, dependencies, slots) {
        rival.is_nowhere_ahead_of(timetable)
      }
    }
}

pub proof fn no_shorter_period_works(dependencies: [Dependency], solution: Solution, rival: Rival) {
  require solution.solves(dependencies), rival.meets(dependencies), rival.period >= 0

  claim rival.period * solution.timetable.ticks_per_minute
    >= solution.timetable.period * rival.ticks_per_minute

  if solution.critical is some(circuit) { waits_add_up(circuit, rival) }
}

// No timetable at all works at this period, or at a shorter one.
pub spec fn is_too_short(dependencies: [Dependency], minutes: Int) -> Bool {
  every rival: Rival {
    if rival.meets(dependencies) { rival.period > minutes * rival.ticks_per_minute }
  }
}

pub proof fn a_circuit_rules_out(
  dependencies: [Dependency],
  circuit: [Dependency],
  ratio: Ratio,
  minutes: Int,
) {
  require is_circuit(dependencies, circuit), circuit.sum(step => step.back) > 0
  require excess(circuit, ratio) == 0, ratio.minutes > minutes * ratio.repetitions

  claim is_too_short(dependencies, minutes)

  prove circuit.sum(step => step.minutes) > minutes * circuit.sum(step => step.back)
  prove every rival: Rival {
    if rival.meets(dependencies) { rival.period > minutes * rival.ticks_per_minute }
  } by {
    waits_add_up(circuit, rival)
  }
}

// A network with no circuit has a period of 0, so its timetable works at any period.
pub proof fn a_longer_period_works_too(
  dependency: Dependency,
  given: Timetable,
  slower: Timetable,
) {
  require given.satisfies(dependency), slower.period >= given.period
  require slower.departures == given.departures, slower.ticks_per_minute == given.ticks_per_minute

  claim slower.satisfies(dependency)
}

pub proof fn no_circuit_has_a_greater_ratio(
  dependencies: [Dependency],
  solution: Solution,
  circuit: [Dependency],
) {
  require solution.solves(dependencies), is_circuit(dependencies, circuit)

  claim circuit.sum(step => step.minutes) * solution.timetable.ticks_per_minute
    <= circuit.sum(step => step.back) * solution.timetable.period

  waits_add_up(circuit, as_rival(solution))
}

// Positive if these steps' minutes don't fit in their repetitions at that period, and 0 if they fit
// exactly.
pub spec fn excess(steps: [Dependency], period: Ratio) -> Int {
  steps.sum(step => step.minutes) * period.repetitions
    - steps.sum(step => step.back) * period.minutes
}

// Some circuit has this ratio, and none has a greater one.
pub spec fn is_greatest_ratio(dependencies: [Dependency], ratio: Ratio) -> Bool {
  is_reached = any steps: List<Dependency> {
    is_circuit(dependencies, steps)
      and steps.sum(step => step.back) > 0
      and excess(steps, ratio) == 0
  }

  is_reached and every steps: List<Dependency> {
    if is_circuit(dependencies, steps) { excess(steps, ratio) <= 0 }
  }
}

pub proof fn period_is_the_greatest_ratio(dependencies: [Dependency], solution: Solution) {
  claim if solution.solves(dependencies) and solution.critical is not none {
    is_greatest_ratio(dependencies, solution.timetable.ratio())
  }

  if not solution.solves(dependencies) { return }
  prove every steps: List<Dependency> {
    if is_circuit(dependencies, steps) { excess(steps, solution.timetable.ratio()) <= 0 }
  } by {
    no_circuit_has_a_greater_ratio(dependencies, solution, steps)
  }
}

// A figure in the what-if table is the period in the report for the edited list.
pub proof fn an_effect_agrees_with_solving(
  dependencies: [Dependency],
  effect: Effect,
  solution: Solution,
) {
  require effect.is_period_of(dependencies), solution.solves(dependencies)

  claim if solution.critical is none {
    effect == :no_circuit_left
  } else {
    effect is :period(ratio)
      and ratio.minutes * solution.timetable.ticks_per_minute
        == solution.timetable.period * ratio.repetitions
  }

  period_is_the_greatest_ratio(dependencies, solution)
  if solution.critical is not none and effect is :period(shown) {
    greatest_ratio_is_unique(dependencies, shown, solution.timetable.ratio())
  }
}

pub proof fn greatest_ratio_is_unique(dependencies: [Dependency], first: Ratio, second: Ratio) {
  require is_greatest_ratio(dependencies, first), is_greatest_ratio(dependencies, second)

  claim first.is_equal_to(second)

  // Neither is greater than the other.
  first_ratio_is_no_greater(dependencies, first, second)
  first_ratio_is_no_greater(dependencies, second, first)
}

proof fn first_ratio_is_no_greater(dependencies: [Dependency], first: Ratio, second: Ratio) {
  require is_greatest_ratio(dependencies, first), is_greatest_ratio(dependencies, second)

  claim first.minutes * second.repetitions <= second.minutes * first.repetitions

  prove every steps: List<Dependency> {
    if steps.sum(step => step.back) > 0
        and excess(steps, first) == 0
        and excess(steps, second) <= 0 {
      first.minutes * second.repetitions <= second.minutes * first.repetitions
    }
  } by {
    ordered_through(first, steps.sum(step => step.minutes), steps.sum(step => step.back), second)
  }
}

pub spec fn is_no_longer(first: Solution, second: Solution) -> Bool {
  first.timetable.period * second.timetable.ticks_per_minute
    <= second.timetable.period * first.timetable.ticks_per_minute
}

pub proof fn no_list_of_changes_lengthens_the_period(
  dependencies: [Dependency],
  requested: [Change],
  before: Solution,
  after: Solution,
) {
  require has_room(dependencies, requested)
  require before.solves(dependencies), after.solves(edited(dependencies, requested))

  claim is_no_longer(after, before)

  still_meets(dependencies, edited(dependencies, requested), as_rival(before))
  no_shorter_period_works(edited(dependencies, requested), after, as_rival(before))
}

// This is why the report only tries changes to the critical circuit.
pub proof fn a_change_elsewhere_leaves_the_period(
  network: Network,
  change: Change,
  before: Solution,
  after: Solution,
) {
  require has_room(network.dependencies, [change])
  require before.solves(network.dependencies), after.solves(apply(network, change).dependencies)
  require before.critical is some(circuit) and every step in circuit { step.line != change.line }

  claim is_no_longer(after, before) and is_no_longer(before, after)

  no_list_of_changes_lengthens_the_period(network.dependencies, [change], before, after)
  if before.critical is some(critical) {
    no_circuit_has_a_greater_ratio(apply(network, change).dependencies, after, critical)
  }
}

proof fn still_meets(before: [Dependency], after: [Dependency], rival: Rival) {
  require rival.meets(before), rival.period >= 0, only_eases(before, after)

  claim rival.meets(after)
}

spec fn as_rival(solution: Solution) -> Rival {
  Rival {
    ticks_per_minute: solution.timetable.ticks_per_minute,
    period: solution.timetable.period,
    departures: solution.timetable.departures.map(time => Int(time)),
  }
}

// Along a chain, the departures in the middle cancel out. Around a circuit, so do the ends.
proof fn waits_add_up(steps: [Dependency], rival: Rival) {
  require steps.size > 0, is_chain(steps), rival.meets(steps)

  claim rival.departure(steps[steps.size - 1].to) + steps.sum(step => step.back) * rival.period
    >= rival.departure(steps[0].from) + steps.sum(step => step.minutes) * rival.ticks_per_minute

  if steps.size > 1 { waits_add_up(steps[..steps.size - 1], rival) }
}
