# The Tightest Repeating Timetable

This command is for an airline's route planners. Their shuttle flights repeat all day, and wait on
each other for aircraft, crews and passengers. A planner lists those waits, and the command finds
the exact shortest *period* at which all of the flights can repeat. It shows which waits set that
period, gives a timetable, and says what adding an aircraft or dropping a connection would gain.

The period and the timetable are proved right. Reading the list and wording the report are mostly
only tested. [How sure it is](#how-sure-it-is) says more.

## A first run
The file examples/shuttles.txt has this list:

    # Two shuttles that meet in Mumbai. Times run from one departure to the next.
    # KIND     FROM     TO       MINUTES  BACK
    aircraft   DEL-BOM  BOM-DEL  170      0
    aircraft   BOM-DEL  DEL-BOM  175      3     # three aircraft fly the Delhi shuttle
    aircraft   BOM-BLR  BLR-BOM  140      0
    aircraft   BLR-BOM  BOM-BLR  145      2     # and two fly the Bengaluru one
    crew       BOM-DEL  DEL-BOM  205      3
    passengers DEL-BOM  BOM-BLR  190      1
    passengers BLR-BOM  BOM-DEL  160      1

Each line is a *dependency*, which the report also calls a connection. It says that flight TO leaves
at least MINUTES after flight FROM **left**, BACK repetitions earlier. So line 4 says that DEL-BOM
leaves at least 175 minutes after the BOM-DEL of three repetitions ago, whose aircraft it takes.

Build the command and run it on that list, from this folder:

    stet build -o tmp/timetable
    tmp/timetable examples/shuttles.txt

It prints this report:

    Shortest period: 142 1/2 minutes (2:22 1/2)

    Critical circuit: 285 minutes over 2 repetitions
    Line  Kind      From     To       Minutes  Back
       5  aircraft  BOM-BLR  BLR-BOM      140     0
       6  aircraft  BLR-BOM  BOM-BLR      145     2

    Timetable: each flight leaves at this time, and again every period
    Flight   Minute   Time
    DEL-BOM    0      0:00
    BOM-BLR   47 1/2  0:47 1/2
    BLR-BOM  187 1/2  3:07 1/2
    BOM-DEL  205      3:25

    Slack: the minutes that each connection has to spare
    Line  Kind        From     To       Minutes  Back  Slack
       3  aircraft    DEL-BOM  BOM-DEL      170     0  35
       4  aircraft    BOM-DEL  DEL-BOM      175     3  47 1/2
       5  aircraft    BOM-BLR  BLR-BOM      140     0   0
       6  aircraft    BLR-BOM  BOM-BLR      145     2   0
       7  crew        BOM-DEL  DEL-BOM      205     3  17 1/2
       8  passengers  DEL-BOM  BOM-BLR      190     1   0
       9  passengers  BLR-BOM  BOM-DEL      160     1   0

    What if: the shortest period, in minutes, after one change
    Line  Kind      From     To       Minutes  Back  Add aircraft  Drop
       5  aircraft  BOM-BLR  BLR-BOM      140     0  125           125
       6  aircraft  BLR-BOM  BOM-BLR      145     2  139           139
    A change to any other line leaves the period as it is.

The report has four parts.

- **The period and its circuit.** A *circuit* is a chain of dependencies that leads back to the
  flight where it began. Its minutes have to fit in its repetitions, so no period can be shorter
  than its *ratio* of minutes to repetitions. The *critical circuit* has the greatest ratio, and so
  sets the period. Here it's the Bengaluru shuttle, whose two aircraft share 285 minutes.
- **The timetable.** Each flight leaves as early as it can from minute 0. The period and the times
  are exact, so they may have fractions of a minute.
- **The slack.** A connection's *slack* is the time that it has to spare in that timetable. The
  critical circuit's connections have none, and others can have none too.
- **The what-if table.** It gives the shortest period after one change to a line of the critical
  circuit. Here a third aircraft at line 5 would bring it down to 125 minutes. A `-` marks a
  connection that isn't an aircraft's, and `any` means that no circuit would be left to limit the
  period.

If a circuit's BACKs are all 0, its flights wait on each other in a *circle* within one repetition.
The network is then impossible, and the report shows that circle in place of the four parts.

## Writing a list
The command reads the list from a file, or from standard input. A `#` starts a comment. MINUTES runs
from one departure to the next, so it includes FROM's flying time. A rotation's BACKs add up to the
number of aircraft that fly it.

KIND is `aircraft`, `crew` or `passengers`. MINUTES and BACK are whole numbers from 0, and each
column may add up to 10^18.

A flight's name is one word, and its case is ignored. All that Unicode calls dash punctuation, and
the minus sign U+2212, counts as `-`. DELBOM, DEL-BOM and DEL--BOM are three flights.

### Declaring flights
A mistyped name can break a circuit and give too short a period. To catch it, say which flights
there are:

    declare DEL-BOM BOM-DEL
    declare BOM-BLR BLR-BOM  # the Bengaluru shuttle

A list may have any number of these lines, anywhere. If it has one, each FROM and TO must be
declared, or the list is refused:

    timetable: line 4: DEL-BMO isn't declared

A declared flight that no dependency names is in the timetable at minute 0, or at its slot.
Declarations count for a flight's spelling, and for the order of flights that leave together. They
never change which circuit or circle is shown.

**Without declarations, a typo still makes a new flight, with no warning. Names that only look
alike, such as two ways to type an Indian vowel, are two flights. A typo that spells another
declared flight is never caught.**

## Options
Options change the network, or ask for a timetable that's fit to publish:

    tmp/timetable examples/shuttles.txt --add-aircraft 6 --drop 9
    tmp/timetable examples/shuttles.txt --grid 5 --day 06:00-22:00
    tmp/timetable examples/shuttles.txt --grid 5 --period 150 --slot BOM-BLR=60

| Option | What it does |
|-|-|
| `--add-aircraft LINE` | Puts a spare aircraft on that `aircraft` line, which adds 1 to its BACK |
| `--drop LINE` | Leaves that connection out, whatever its kind |
| `--grid G` | Makes every departure and the period a multiple of G minutes, from 1 to 1440 |
| `--period P` | Repeats every P minutes, from 1 to 10^18 |
| `--day 06:00-22:00` | Lists each flight's clock times between those two |
| `--slot FLIGHT=MINUTE` | Makes that flight leave at that minute, from 0 to 10080 |
| `--no-what-if` | Skips the what-if table |

All of them can be mixed. The first two can be repeated, and apply first. They give the whole
report, and the exit code, for the changed network. `--slot` can be repeated too, but giving
`--grid`, `--period` or `--day` twice is a mistake, even with equal values.

The exit code is 0 for a timetable, 1 if flights wait on each other in a circle within one
repetition (the circle is printed), 2 for a mistake in the list or the options, 3 if output was
lost, and 4 if the chosen period is too short, a slot can't be kept or no repetition fits in the
day. If its reader goes away, as with `| head`, it ends quietly with 141.

## A timetable to publish
With `--grid` or `--period`, times are whole minutes, and each flight without a slot leaves as early
as it can from minute 0. Slack is measured in the printed timetable, against MINUTES as listed.

### On a grid
The exact period and its circuit still come first. `--grid 5` then adds the shortest period, 5 or
more, at which a timetable on the grid exists, and the timetable uses that one:

    Shortest period on a 5-minute grid: 145 minutes (2:25)

    Critical circuit on the grid: 285 minutes over 2 repetitions
    Line  Kind      From     To       Minutes  Back  Rounded
       5  aircraft  BOM-BLR  BLR-BOM      140     0  140
       6  aircraft  BLR-BOM  BOM-BLR      145     2  145

This circuit has the greatest ratio when each MINUTES is rounded up to the grid. It may differ from
the exact period's circuit, and may need more than that period rounded up. The what-if table shows
its lines. That table's figures, and the period in the "As listed" line, are then on the grid too.

### At a chosen period
With `--period 150`, the timetable repeats every 150 minutes. P must be a multiple of any G.

    Chosen period: 150 minutes (2:30)

If P is below the shortest period, on the grid if there is one, that line ends "is too short."
There's then no timetable, slack or day. The what-if table is still there, and its figures are
always shortest periods.

### For a day
`--day` needs `--grid` or `--period`. Both times are HH:MM, from 00:00 to 23:59, and the end is
later than the start. The start, in minutes from midnight, must be a multiple of any G. With
`--grid 5 --day 06:00-22:00`, this comes after the slack:

    Day: 6 repetitions from 06:00 to 22:00
    Flight   Departures
    DEL-BOM  06:00 08:25 10:50 13:15 15:40 18:05
    BOM-BLR  06:45 09:10 11:35 14:00 16:25 18:50
    BLR-BOM  09:05 11:30 13:55 16:20 18:45 21:10
    BOM-DEL  09:20 11:45 14:10 16:35 19:00 21:25

Minute 0 of the first repetition is the start. Only whole repetitions are flown, as many as have
every departure at or before the end. The same day is flown every day, so its repetitions times the
period may not exceed 24 hours. If none fits, one line says so in place of the list.

### With airport slots
`--slot FLIGHT=MINUTE` makes a flight leave at that minute of the timetable, and again every period.
So with `--day 06:00-22:00`, `--slot BOM-BLR=60` first leaves at 07:00. It needs `--grid` or
`--period`. Repeat it for more flights, in any order, with one slot for each.

FLIGHT is all that comes before the last `=`. It's any flight of the list, and is compared as names
there are. MINUTE is a whole number from 0 to 10080, and a multiple of any G.

Every other flight leaves as early as it can from minute 0, given the slots, so it may be that none
leaves at minute 0. The timetable, the slack and the day show the new times. The periods, the
circuits, the "As listed" line and the what-if table don't change.

A slot may come before its flight can be ready, counting from minute 0 or from another slot. There's
then no timetable, slack or day, and the exit code is 4. With `--grid 5 --slot BOM-DEL=180`, this
takes their place:

    Slots can't be kept: these flights aren't ready in time
    Flight   Slot  Earliest
    BOM-DEL   180       200
    A longer period would keep them. Choose one with --period.

Earliest is the first minute at which the flight could leave, at that period and on any grid, if no
flight leaves before minute 0 or before its own slot.

The last line is "No period can keep them all." if no period, however long, keeps all of the slots
together, with the same grid, added aircraft and drops. The day and the limit on `--period` play no
part in that.

### With no circuit
Such a network has no shortest period, even on a grid. With `--grid` alone, its timetable works at
any period, and `--day` is refused for want of `--period`. With `--period`, the report opens with
"No circuit limits the period." An impossible network is reported as it is without these options.

With `--grid` alone, slots have to work at any period too, even 0. If they don't, the report says to
try `--period`, unless no period can keep them.

## Speed
On four cores, a random network of 2,500 flights and 25,000 dependencies takes 0.1 to 0.2 s, with
or without `--grid`, `--period` and `--day`. With `--no-what-if`, a million random dependencies take
3 to 4 s and about 600 MB. A very full day takes longer to write: 30,000 flights that each leave
every minute make a report of over 200 MB, in 1.5 s.

Long chains of connections that reach back can be far slower, depending on their times and their
order in the list. The search can grow with the square of a chain's length. The what-if table
searches again for the critical circuit's connections, so it can grow with the cube. These times are
for one rotation of equal legs, each of which reaches back one repetition:

| Rotation | Listed first leg first | Listed last leg first |
|-|-|-|
| 600 legs, each with a crew line too | 0.1 s | 2 s |
| 2,500 legs, each with a crew line too | 2 s | 140 s |
| 40,000 legs, with `--no-what-if` | 0.2 s | 33 s |

Connections downstream of such a slow rotation multiply the time. In one planner's run, 500 equal
legs, each with a crew line and listed last leg first, took about 3 s. With 24,000 passenger
connections out of them, the same list took over two minutes, or under a second with `--no-what-if`.

## How sure it is
What's proved holds for every list that's accepted, and what's tested has only been tried on some.

- **It's proved** that the timetable satisfies every dependency in every repetition, that no shorter
  period works, and that each slack and what-if figure is exact. A network is called impossible
  exactly when it is. Timetables on a grid, at a chosen period, for a day and with slots are proved
  to work too.
- **It's checked on every run** that a library has put the flights in order, or found a real circle.
- **It's only tested** that the list and the options are read as you meant them, including which
  names are the same flight, and that the report and the exit code say what was worked out.

Nothing is proved about time or memory. The rest of this section has the details.

### What's proved
The proofs start once the list and the options have been read and handed on, and stop before the
answer is put into words.

The period:
- The critical circuit is made of listed dependencies, and the exact period equals its ratio. If a
  workable network is given no critical circuit, it has no circuit at all.
- No circuit has a greater ratio, and no timetable works at a shorter period.
- A network is called impossible exactly when flights wait on each other in a circle within one
  repetition, and such a circle is given.
- On a grid, some timetable works at the period that's called shortest, and none does at a shorter
  one of G or more. The grid's circuit is made of listed dependencies, and none has a greater ratio
  once the minutes are rounded up.
- A chosen period is called too short only if no timetable works at it, on the grid if there is one.

The timetable, with any options:
- It satisfies every dependency in every repetition, and would at any longer period. Each slack is
  exactly the time to spare.
- It has the chosen period, or else the shortest. On a grid, that and every departure are multiples
  of G.
- Every flight has a time, and none is before minute 0. No flight could leave earlier with the same
  period, grid and slots, unless some flight left before minute 0.
- A flight with a slot leaves exactly at it. The answer is "Slots can't be kept" only if no
  timetable from minute 0 keeps them all, with that period and grid.
- It's then found that no period can keep them exactly when no such timetable does, at any period.
  Otherwise one does, and its period is longer than the one that was tried.
- The day has as many whole repetitions as leave by its end and take at most 24 hours. Each clock
  time is the start plus the flight's time in that repetition. Flown day after day, those times
  satisfy every dependency, across the night too.

Added aircraft and dropped connections:
- The answer is for the changed list. Just the dropped lines are gone, each added aircraft adds 1 to
  its line's BACK, and every flight stays.
- A change is refused exactly when it names a line with no connection, or adds an aircraft to crew
  or passengers.
- Each what-if figure is the shortest period of the list with that one change, on the grid if there
  is one.
- No set of changes lengthens the period, and one change off the critical circuit leaves it as it
  is. The same goes for the period on a grid, and the grid's circuit.

Declarations:
- If a list declares flights and has no other mistake, it's accepted exactly when each FROM and TO
  is declared. Its flights are then exactly the declared ones.
- A refusal names the first undeclared flight, FROM before TO.
- The search is given the flights in the order in which the listed dependencies first name them,
  whatever is declared. Those that none names come last.

Getting an answer:
- The search for the periods, the timetable and the day's repetitions always ends, without overflow,
  for any list and options that are accepted. It refuses only a day with no chosen period and no
  circuit.

### What's checked on every run
One step isn't proved to succeed. A library puts the flights in order or finds a circle among them.
If it reported a false circle, failed its own check on the graph, or was given more than 2^30
flights or dependencies, the program would stop before printing anything. Each timetable and
critical circuit is checked again too, on a grid against the rounded minutes, though those checks
are proved to pass.

### What's only tested
Only tests cover these:
- Reading the list's lines and the options, and refusing options that are given twice or don't go
  together. It's proved only that an accepted list keeps its limits.
- That every option is handed on as it was given. The proofs wouldn't notice a lost `--slot`,
  `--period` or `--drop`.
- That the flights which count as declared are just those on the `declare` lines.
- Which names are the same flight, so that each is in the timetable once, and which spelling is shown.
- That a slot is refused only for a mistake, and which slots are listed when they can't be kept.
- That slots and declarations don't change which circuit or circle is shown.
- The order of flights that leave together.
- That changing a dash, or declaring every flight, changes no period, time, slack or what-if figure.
- Writing the answer out as text, and the exit codes. That includes which lines the what-if table
  shows, whether its figures are the grid's, which column a figure goes in, which line of advice
  follows missed slots, and the "As listed" line above a changed network's report.
- That rounding a what-if figure up to the grid doesn't overflow.
- That a circuit is shown from its first line, and takes no line twice.

The tests use examples, a model that tries every circuit and every period on a grid, and
test/audit.py, which audits the built program's reports with exact fractions. The audit meets
workable and impossible networks, those with no circuit, both kinds of change, every mix of grid,
period, day and slots, and lists with comments, blank lines and declarations.

To check it all again, run `stet prove --thorough` and then `stet test --thorough --scripts`.
