# Notes

## Open questions
None.

## Rules that must always hold
The exact period is the report's "Shortest period", with any options. In rules 6 and 8, "the period"
is both the exact one and, if there's a grid, the shortest on it.

1. No flight leaves before its aircraft, crew and passengers are ready, in any repetition. That
   holds on a grid and at a chosen period too, and across the night when my day is flown day after
   day. On a grid or at a chosen period, no flight without a slot could leave earlier, given the
   slots.
2. The exact period is the critical circuit's minutes divided by its repetitions, and that
   circuit is made of dependencies that I listed.
3. No timetable at all works at a period that's shorter than the exact one, and none on my grid
   works at one that's shorter than I'm told for it. My chosen period is called too short only if no
   timetable works at it, on the grid if there is one.
4. I'm told that my network is impossible if, and only if, some flights wait on each other in a
   circle within one repetition, and I'm shown such a circle.
5. A connection's slack is exactly the time that it has to spare, and is never negative.
6. The effect that I'm shown for an added aircraft or a dropped connection is what I'd get by
   editing my list. Neither ever lengthens the period. The one exception is an aircraft that takes
   the BACK column past 10^18: it gets an exact answer, though the same edit by hand is refused.
7. If my list declares its flights, I get a report only when each name in it is declared, and its
   timetable has exactly the declared flights, once each.
8. Changing the kind of a dash in a name, or declaring all of my flights, never changes the period,
   a flight's time, a slack or a what-if figure. Nor does declaring them change which circuit or
   circle I'm shown.
9. In any timetable that I'm shown, a flight with a slot leaves exactly at its slot. I'm told that
   no period can keep my slots if, and only if, none can.
10. No grid, period or day that I give is silently ignored.

## Other rules
Reading the list:
- A list with no dependencies is refused, even if it declares flights.
- Only a list's first mistake is reported, but an undeclared name comes after any other mistake,
  wherever that is. Within a line, an undeclared FROM comes before an undeclared TO.
- Lines end with LF or CR LF. A line with any other line break between its words, such as a lone CR
  or U+2028, is refused, even if that's in a comment.
- A name is refused if it has a control character or an invisible one: any that Unicode calls a
  format character or ignorable, even an emoji's variation selector, or one of a few blank symbols.
  Only the joiners U+200C and U+200D are allowed, since Indian scripts spell words with them. Names
  that differ only by joiners are one flight.
- `declare` may be in any case. With no name after it, it's a mistake. Declared names are checked
  and compared as other names are, and declaring a flight twice is the same as once.
- An undeclared name is refused even if `--drop` names its line, or the network would be impossible.
  The message gives the line, and the whole name as that line spells it.

Reading the options:
- A mistake in `--grid`, `--period`, `--day` or `--slot` is reported before the list is read, so
  even if the network is impossible. There are two exceptions. A slot for an unknown flight, or a
  second slot for one, comes after the list's mistakes. `--day` with no `--period` for a network
  with no circuit is found once `--add-aircraft` and `--drop` have been applied.
- A slot's MINUTE is digits alone, with no sign, and space around its FLIGHT is ignored. A FLIGHT
  that starts with `-` has to be joined to the option, as in `--slot=-X=60`.
- A declaration has a line number, but it's no connection, so `--drop` and `--add-aircraft` refuse it.
- A second `--no-what-if`, or a second `--drop` of one line, is the same as one. A dropped line
  stays dropped if an aircraft is added to it.

The period and its circuit:
- All flights share one period, even those that nothing connects.
- A circle within one repetition is impossible even at 0 minutes.
- If several circuits tie, one is shown, starting from its first line in the list. The same goes for
  impossible circles, and on a grid.
- The grid's circuit is shown even if it's the exact period's too, or its ratio is below G.
- The limit of 10^18 is on the list as it's written. Rounding to a grid may take a total or a period
  past it.
- The "As listed" line says "on the grid" only if it gives a period. `--period` doesn't change it.

The timetable:
- A flight is printed as the list first spells it, and flights that leave together come in the order
  in which the list first names them.
- Times aren't folded into one period or one day, so that BACK keeps the meaning that it has in the
  list. Nor are slots: at a period of 120, leaving at 180 doesn't keep a slot at 60.
- The period is never lengthened to keep a slot.
- Without `--period`, a network with no circuit gets the earliest timetable at a period of 0, on the
  grid if there is one, and its slack is measured there. That's the sense in which no flight could
  leave earlier, in rule 1. It exits with 0, unless its slots can't be kept.

The day:
- For BACK, repetitions run on through the night: a day's first follows the last of the day before.
- One late slot can shorten every flight's day, even those that nothing connects to it.
- A report whose day has no repetition still has its what-if table.
