# Reviews

## 2027-01-08, of commit fe59f93
**No bug was found.**

### What was tried
- About 100,000 random lists of up to 6 flights, with every mix of changes, grid, period, day and
  slots. Each report and exit code matched a new model that tries every circuit. The lists had many
  ties, numbers up to 10^17, CR LF, declarations, and names such as `a=b`, `-X`, `declare` and दिल्ली.
- Bad, repeated and extreme options, slots at 0 and 10080, and both columns at 10^18.
- The example cut short at every byte, given twice, reached through a link, and in UTF-16. Also a
  report piped back in, and a full disk.
- Large lists. A million random dependencies take 9 s and 720 MB with the what-if table. A chain or
  a circle of 500,000 flights takes under 2 s. The slowest was a critical circuit of 500 equal legs
  among 25,000 dependencies, listed last leg first: 13 s, or 0.1 s with `--no-what-if`.

### For the owner to decide
The program does each of these as README.md or NOTES.md says, but they could hurt a planner. "The
example" is examples/shuttles.txt.

1. **Should a likely typo get a warning when nothing is declared?** Change BOM-BLR to BOM-BRL on
   line 6 of the example. The period is 139 minutes, where 142 1/2 are needed, with exit code 0. The
   same happens if that name's dash is U+2043, which looks like a hyphen but doesn't count as one.
2. **Should a flight that leaves a whole period later keep its slot?** On the example,
   `--grid 5 --slot BOM-DEL=55` says that the slot can't be kept, and that 200 is the earliest. But
   the period is 145, so that timetable also has a departure at 55, one repetition earlier.
3. **Should missed slots say that a longer period may help?** On the example,
   `--grid 5 --slot BOM-DEL=180` says only "Slots can't be kept". Adding `--period 155` keeps the
   slot, so a planner could give up one that can be flown. The hint is given only when there's no
   circuit, and then even if no period helps, as for `crew A B 60 0` with `--grid 5 --slot B=0`.
4. **Should slots be tried at a period of 0?** `crew A B 5 1` with `--grid 5 --slot B=0` exits with
   4, though every real period on that grid keeps the slot. This is NOTES.md's second open question.
5. **Should one late slot shorten every flight's day?** Take the lines `aircraft A A 60 1` and
   `declare A B`, with `--grid 5 --day 06:00-22:00`. A flies 17 times. With `--slot B=900`, it flies
   only at 06:00 and 07:00, though nothing connects it to B, since only whole repetitions are flown.
