# Notes

## Open questions
None.

## Rules that must always hold
Rules 2 and 3 mean the exact period, which is the report's "Shortest period" with any options. In
rules 6 and 8, the period is the exact one, and also the shortest on the grid if there is one.

1. No flight leaves before its aircraft, crew and passengers are ready, in any repetition.
2. The exact period is the critical circuit's minutes divided by its repetitions, and that
   circuit is made of dependencies that I listed.
3. No timetable at all works at a period that's shorter than the exact one.
4. I'm told that my network is impossible if, and only if, some flights wait on each other in a
   circle within one repetition, and I'm shown such a circle.
5. A connection's slack is exactly the time that it has to spare, and is never negative.
6. The effect that I'm shown for an added aircraft or a dropped connection is what I'd get by
   editing my list. Neither ever lengthens the period.
7. If my list declares its flights, I get a report only when each name in it is declared, and its
   timetable has exactly the declared flights, once each.
8. Changing the kind of a dash in a name, or declaring all of my flights, never changes the period,
   a flight's time, a slack or a what-if figure.
9. A timetable on a grid or at a chosen period satisfies every dependency in every repetition, and
   no flight without a slot could leave earlier, given the slots.
10. No timetable on the grid has a shorter period than I'm told, and my period is called too short
    only if no such timetable works at it.
11. Flown day after day, the day's departures satisfy every dependency, across the night too.
12. In any timetable that I'm shown, a flight with a slot leaves exactly at its slot.
13. I'm told that no period can keep my slots if, and only if, none can.
14. No grid, period or day that I give is silently ignored.
15. Declaring all of my flights never changes which circuit or circle I'm shown.

## Other rules
The owner has settled these:
- A circle within one repetition is impossible even at 0 minutes.
- An added aircraft is one more BACK on an aircraft line.
- A connection of any kind may be dropped.
- The exact period and its timetable may have fractions of a minute.
- The limit of 10^18 is on the list as it's written. So an aircraft that takes the BACK column past
  it gets an exact answer, though the same edit by hand is refused: the one exception to rule 6.
- A real critical circuit has some hundreds of legs at most, so today's search will do.
- The check of a circle on each run is enough.
- A slot that can't be kept gives no timetable, slack or day. The period is never lengthened for it.
- A slot isn't folded into one period. At a period of 120, leaving at 180 doesn't keep a slot at 60.
- With `--grid` alone and no circuit, slots are tried at a period of 0.
- Only whole repetitions are flown, even if one late slot shortens every flight's day.
- Without declarations, a typo gets no warning. Names that only look alike, such as two ways to type
  an Indian vowel, are two flights.

For declarations:
- `declare` may be in any case. With no name after it, it's a mistake. Declared names are checked
  and compared as other names are, and declaring a flight twice is the same as once.
- An undeclared name is refused even if `--drop` names its line, or the network would be impossible.
  The message gives the line, and the whole name as that line spells it.
- A declaration has a line number, but it's no connection, so `--drop` and `--add-aircraft` refuse it.

For `--grid`, `--period` and `--day`:
- A mistake in these options is reported before the list is read, so even if the network is
  impossible. Only `--day` with no `--period` for a network with no circuit is found later, once
  `--add-aircraft` and `--drop` have been applied.
- The limit of 10^18 is on MINUTES as listed. Rounding may take a total or a period past it.
- With `--grid` alone, a network with no circuit gets the earliest grid timetable at a period of 0,
  and its slack is measured there. That's the sense in which rule 9 holds for it.
- The "As listed" line says "on the grid" only if it gives a period. `--period` doesn't change it.
- The grid's circuit is shown even if it's the exact period's too, or its ratio is below G.
- A departure's number, for BACK, runs on through the night: a day's first repetition follows the
  last one of the day before.
- A period of more than 24 hours fits no repetition in a day.
- A report whose day has no repetition still has its what-if table.

For `--slot`:
- A bad value, a slot that's off the grid, or a slot with no `--grid` or `--period` is reported
  before the list is read. An unknown flight, or two slots for one, comes after the list's mistakes.
- MINUTE is digits alone, with no sign. Space around FLIGHT is ignored.
- A FLIGHT that starts with `-` has to be joined to the option, as in `--slot=-X=60`.

For every list:
- A flight is printed as the list first spells it, and flights that leave together come in the order
  in which the list first names them. A declaration counts for both.
- Each flight without a slot leaves as early as it can from minute 0. Its time isn't folded into one
  period or one day, so that BACK keeps the meaning that it has in the list.
- Slack is measured in that timetable, so a connection off the critical circuit can have none too.
- If several circuits tie, one is shown, starting from its first line in the list. The same goes for
  impossible circles, and on a grid.
- All flights share one period, even those that nothing connects.
- Without `--period`, a network with no circuit gets a timetable that works at any period, and exits
  with 0, unless its slots can't be kept.
- A list with no dependencies is refused, even if it declares flights.
- Only a list's first mistake is reported, but an undeclared name comes after any other mistake,
  wherever that is. Within a line, an undeclared FROM comes before an undeclared TO.
- Lines end with LF or CR LF. A line with any other line break between its words, such as a lone CR
  or U+2028, is refused, even if that's in a comment.
- A name is refused if it has a control character or an invisible one: any that Unicode calls a
  format character or ignorable, even an emoji's variation selector, or one of a few blank symbols.
- The joiners U+200C and U+200D are allowed in a name, since Indian scripts spell words with them.
  Names that differ only by joiners are one flight.
- A second `--no-what-if` is the same as one.
- A flight stays in the timetable when `--drop` takes away its last connection.
- Dropping a line twice is the same as once, and a dropped line stays dropped if an aircraft is
  added to it.
- With `--add-aircraft` or `--drop`, the exit code is that of the changed network.
