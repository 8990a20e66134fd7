// Why slots that suit the dependencies within a repetition can be kept at some period.
part of schedules

proof fn a_long_period_keeps(
  dependencies: [Dependency],
  grid: Grid?,
  slots: Slots,
  timetable: Timetable,
) {
  require timetable.repeats_every(0), timetable.keeps(slots)
  require every d in dependencies { d.back > 0 or timetable.satisfies(d) }
  require every time in timetable.departures { time >= 0 and time % (grid else 1) == 0 }

  claim can_keep(dependencies, grid, slots)

  // This period is on the grid, and longer than any departure and any MINUTES together.
  period = (grid else 1) * (1 << 128)
  departures = timetable.departures.map(time => Int(time))
  prove is_flyable(dependencies, grid, slots, Rival { ticks_per_minute: 1, period, departures })
}
