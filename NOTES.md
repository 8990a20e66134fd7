# Notes

## Open questions
- **Is a circle within one repetition impossible even if all its times are 0?** Its flights could
  leave at the same instant. SPEC.md makes no exception, so it's reported as impossible.
- **What does adding an aircraft mean?** Here a spare waits at one aircraft connection, so that
  connection reaches back one more repetition. Rotations aren't planned again.
- **Which connections may be dropped?** Here any dependency is a connection, whatever it carries.
- **Should departures fall on whole minutes?** SPEC.md asks for the exact period, so nothing is
  rounded, and a time may have a fraction of a minute.

## Rules that must always hold
1. No flight leaves before its aircraft, crew and passengers are ready, in any repetition.
2. The period is exactly the critical circuit's minutes divided by its repetitions, and that
   circuit is made of dependencies that I listed.
3. No timetable at all works at a shorter period.
4. I'm told that my network is impossible if, and only if, some flights wait on each other in a
   circle within one repetition, and I'm shown such a circle.
5. A connection's slack is exactly the time that it has to spare, and is never negative.
6. The effect that I'm shown for an added aircraft or a dropped connection is what I'd get by
   editing my list. Neither ever lengthens the period.
