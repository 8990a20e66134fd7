# Notes

## Open questions
None.

## Rules that must always hold
1. No flight leaves before its aircraft, crew and passengers are ready, in any repetition.
2. The period is exactly the critical circuit's minutes divided by its repetitions, and that
   circuit is made of dependencies that I listed.
3. No timetable at all works at a shorter period.
4. I'm told that my network is impossible if, and only if, some flights wait on each other in a
   circle within one repetition, and I'm shown such a circle.
5. A connection's slack is exactly the time that it has to spare, and is never negative.
6. The effect that I'm shown for an added aircraft or a dropped connection is what I'd get by
   editing my list. Neither ever lengthens the period.
7. If my list declares its flights, I get a report only when each name in it is declared, and its
   timetable has exactly the declared flights, once each.
8. Changing the kind of a dash in a name, or declaring all of my flights, never changes the period,
   a flight's time, a slack or a what-if figure.

## Other rules
The owner has settled these:
- A circle within one repetition is impossible even at 0 minutes.
- An added aircraft is one more BACK on an aircraft line.
- A connection of any kind may be dropped.
- Times are exact, and may have fractions of a minute.
- The limit of 10^18 is on the list as it's written. So an aircraft that takes the BACK column past
  it gets an exact answer, though the same edit by hand is refused: the one exception to rule 6.
- A real critical circuit has some hundreds of legs at most, so today's search will do.
- The check of a circle on each run is enough.

For declarations:
- `declare` may be in any case. With no name after it, it's a mistake. Declared names are checked
  and compared as other names are, and declaring a flight twice is the same as once.
- An undeclared name is refused even if `--drop` names its line, or the network would be impossible.
  The message gives the line, and the whole name as that line spells it.
- A declaration has a line number, but it's no connection, so `--drop` and `--add-aircraft` refuse it.

For every list:
- A flight is printed as the list first spells it, and flights that leave together come in the order
  in which the list first names them. A declaration counts for both.
- Each flight leaves as early as it can from minute 0. Its time isn't folded into one period or one
  day, so that BACK keeps the meaning that it has in the list.
- Slack is measured in that timetable, so a connection off the critical circuit can have none too.
- If several circuits tie, one is shown, starting from its first line in the list. The same goes for
  impossible circles. Declarations don't change which critical circuit is shown.
- All flights share one period, even those that nothing connects.
- A network with no circuit gets a timetable that works at any period, and exits with 0.
- A list with no dependencies is refused, even if it declares flights.
- Only a list's first mistake is reported, but an undeclared name comes after any other mistake,
  wherever that is. Within a line, an undeclared FROM comes before an undeclared TO.
- Lines end with LF or CR LF. A line with any other line break between its words, such as a lone CR
  or U+2028, is refused, even if that's in a comment.
- A name is refused if it has a control character or an invisible one: any that Unicode calls a
  format character or ignorable, even an emoji's variation selector, or one of a few blank symbols.
- The joiners U+200C and U+200D are allowed in a name, since Indian scripts spell words with them.
  Names that differ only by joiners are one flight.
- A flight stays in the timetable when `--drop` takes away its last connection.
- Dropping a line twice is the same as once, and a dropped line stays dropped if an aircraft is
  added to it.
- With `--add-aircraft` or `--drop`, the exit code is that of the changed network.
