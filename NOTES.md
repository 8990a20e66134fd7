# Notes

## Open questions
- **Is a circle within one repetition impossible even if all its times are 0?** Its flights could
  leave at the same instant. SPEC.md makes no exception, so it's reported as impossible.
- **What does adding an aircraft mean?** Here a spare waits at one aircraft connection, so that
  connection reaches back one more repetition. Rotations aren't planned again.
- **Which connections may be dropped?** Here any dependency is a connection, whatever it carries.
- **Should departures fall on whole minutes?** SPEC.md asks for the exact period, so nothing is
  rounded, and a time may have a fraction of a minute.
- **Should a list declare its flights?** Here any new name is a new flight, so a typo can
  silently break a circuit. With declared flights, it would be refused.
- **Should the limit of 10^18 count added aircraft?** Here it's on the list as it's written. So an
  aircraft that takes the BACK column past it gets an exact answer, though the same edit by hand is
  refused. That's the one exception to rule 6.
- **How long can a real critical circuit be?** SPEC.md gives no size. Here it's taken to be some
  hundreds of legs at most. Thousands can take minutes (see README.md), and would need another search.

## Rules that must always hold
1. No flight leaves before its aircraft, crew and passengers are ready, in any repetition.
2. The period is exactly the critical circuit's minutes divided by its repetitions, and that
   circuit is made of dependencies that I listed.
3. No timetable at all works at a shorter period.
4. I'm told that my network is impossible if, and only if, some flights wait on each other in a
   circle within one repetition, and I'm shown such a circle.
5. A connection's slack is exactly the time that it has to spare, and is never negative.
6. The effect that I'm shown for an added aircraft or a dropped connection is what I'd get by
   editing my list. Neither ever lengthens the period.

## Other rules
- Each flight leaves as early as it can from minute 0. Its time isn't folded into one period or one
  day, so that BACK keeps the meaning that it has in the list.
- Slack is measured in that timetable, so a connection off the critical circuit can have none too.
- If several circuits tie, one is shown, starting from its first line in the list. The same goes for
  impossible circles.
- All flights share one period, even those that nothing connects.
- A network with no circuit gets a timetable that works at any period, and exits with 0.
- A list with no dependencies is refused. Only a list's first mistake is reported.
- Lines end with LF or CR LF. A line with any other line break between its words, such as a lone CR
  or U+2028, is refused, even if that's in a comment.
- A name is refused if it has a control character or an invisible one: any that Unicode calls a
  format character or ignorable, even an emoji's variation selector, or one of a few blank symbols.
- The joiners U+200C and U+200D are allowed in a name, since Indian scripts spell words with them.
  Names that differ only by joiners are one flight.
- A flight stays in the timetable when `--drop` takes away its last connection.
- Dropping a line twice is the same as once, and a dropped line stays dropped if an aircraft is
  added to it.
- With `--add-aircraft` or `--drop`, the exit code is that of the changed network.
