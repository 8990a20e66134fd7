# Reviews

## 2027-01-08, of commit fe59f93
**No bug was found.**

### What was tried
- About 100,000 random lists of up to 6 flights, with every mix of changes, grid, period, day and
  slots. Each report and exit code matched a new model that tries every circuit. The lists had many
  ties, numbers up to 10^17, CR LF, declarations, and names such as `a=b`, `-X`, `declare` and दिल्ली.
- Bad, repeated and extreme options, slots at 0 and 10080, and both columns at 10^18.
- The example cut short at every byte, given twice, reached through a link, and in UTF-16. Also a
  report piped back in, and a full disk.
- Large lists. A million random dependencies take 9 s and 720 MB with the what-if table. A chain or
  a circle of 500,000 flights takes under 2 s. The slowest was a critical circuit of 500 equal legs
  among 25,000 dependencies, listed last leg first: 13 s, or 0.1 s with `--no-what-if`.

### For the owner to decide
The program does each of these as README.md or NOTES.md says, but they could hurt a planner. "The
example" is examples/shuttles.txt.

1. **Should a likely typo get a warning when nothing is declared?** Change BOM-BLR to BOM-BRL on
   line 6 of the example. The period is 139 minutes, where 142 1/2 are needed, with exit code 0. The
   same happens if that name's dash is U+2043, which looks like a hyphen but doesn't count as one.
2. **Should a flight that leaves a whole period later keep its slot?** On the example,
   `--grid 5 --slot BOM-DEL=55` says that the slot can't be kept, and that 200 is the earliest. But
   the period is 145, so that timetable also has a departure at 55, one repetition earlier.
3. **Should missed slots say that a longer period may help?** On the example,
   `--grid 5 --slot BOM-DEL=180` says only "Slots can't be kept". Adding `--period 155` keeps the
   slot, so a planner could give up one that can be flown. The hint is given only when there's no
   circuit, and then even if no period helps, as for `crew A B 60 0` with `--grid 5 --slot B=0`.
4. **Should slots be tried at a period of 0?** `crew A B 5 1` with `--grid 5 --slot B=0` exits with
   4, though every real period on that grid keeps the slot. This is NOTES.md's second open question.
5. **Should one late slot shorten every flight's day?** Take the lines `aircraft A A 60 1` and
   `declare A B`, with `--grid 5 --day 06:00-22:00`. A flies 17 times. With `--slot B=900`, it flies
   only at 06:00 and 07:00, though nothing connects it to B, since only whole repetitions are flown.

## 2027-01-08, a second review, of commit 0ecfc6c
**One minor bug was found.**

### Bug: a declaration can change which critical circuit is shown
Input, with no options:

    declare A C B D
    aircraft A B 60 0
    crew A C 60 0
    aircraft B D 60 0
    crew C D 60 0
    aircraft D A 60 1

- **The right answer** is the circuit of lines 2, 4 and 6, which is shown when line 1 is made a
  comment. NOTES.md says: "Declarations don't change which critical circuit is shown."
- **The program shows** lines 3, 5 and 6, both as the critical circuit and in the what-if table. So
  declaring the flights points the planner at the crew in place of the aircraft. The circuits tie,
  so the period, times, slack and what-if figures are still right.
- It happens to the grid's circuit too. Make the crew's minutes 56 and 57, and use `--grid 5`.
- With the declaration as the last line, the aircraft's circuit is shown, as it should be.

### What was tried
- 3,000 random networks of 2 to 12 aircraft rotations, joined by crews and passengers, half of them
  on a grid. Periods, timetables and slots matched a new model. Each what-if figure matched both the
  option and the same edit by hand. A sorted declaration on line 1 changed the circuit in two.
- Each character of Unicode 14 in a name, against its other cases and its composed and decomposed
  forms. Only the Turkish ı and I are two flights, as Unicode's default rules have it.
- Named pipes, a writer that pauses for 12 s, standard input that's closed or partly read, a folder,
  odd file names, and a report appended to its own list.
- About 25,000 dependencies as an airline's day, one hub, a complete graph, and a trunk with feeders:
  0.3 s at most. 2,400 slots take 0.2 s, 22,600 drops 3 s, and 25,000 lines between two flights 9 s.
- The slowest was README.md's slow case at 500 equal legs, listed last leg first, with 24,000 more
  dependencies downstream of its last flight: 31 s. With unequal legs, or first leg first, it's 1 s.

### For the owner to decide
These follow the five above. Neither breaks a rule of README.md or NOTES.md.

6. **Should two ways to type an Indian name be one flight?** Take `aircraft कोटा B 170 0`,
   `aircraft B काेटा 175 1` and `crew X X 60 1`. The first name's vowel is U+094B, and the second's
   is U+093E U+0947, which can look the same. The period is 60 minutes, where 345 are needed, with
   exit code 0. The same goes for Malayalam's ർ and Bengali's ৎ against their older spellings with a
   joiner. A declaration catches it, though the planner may not see what's wrong with the name.
7. **Should a second `--day` be refused?** On the example, a planner might ask for two waves with
   `--period 150 --day 06:00-12:00 --day 16:00-22:00`. Only the evening is listed, with no warning,
   since an option's last value is used.
