# The Tightest Repeating Timetable

Finds the exact shortest period at which a network of flights can repeat, and the circuit of
dependencies that sets it. It prints a timetable, each connection's slack, and the effect of adding
an aircraft or dropping a connection.

    stet build -o tmp/timetable
    tmp/timetable examples/shuttles.txt
    tmp/timetable examples/shuttles.txt --add-aircraft 6 --drop 9

## The list
Write a line for each dependency, in a file or on standard input. It says that flight TO leaves at
least MINUTES after flight FROM **left**, BACK repetitions earlier. So MINUTES includes FROM's
flying time, and a rotation's BACKs add up to the number of aircraft that fly it.

    # Two shuttles that meet in Mumbai. Times run from one departure to the next.
    # KIND     FROM     TO       MINUTES  BACK
    aircraft   DEL-BOM  BOM-DEL  170      0
    aircraft   BOM-DEL  DEL-BOM  175      3     # three aircraft fly the Delhi shuttle
    aircraft   BOM-BLR  BLR-BOM  140      0
    aircraft   BLR-BOM  BOM-BLR  145      2     # and two fly the Bengaluru one
    crew       BOM-DEL  DEL-BOM  205      3
    passengers DEL-BOM  BOM-BLR  190      1
    passengers BLR-BOM  BOM-DEL  160      1

KIND is `aircraft`, `crew` or `passengers`. MINUTES and BACK are whole numbers from 0, and each
column may add up to 10^18.

A flight's name is one word, and its case is ignored. All that Unicode calls dash punctuation, and
the minus sign U+2212, counts as `-`. DELBOM, DEL-BOM and DEL--BOM are three flights.

### Declaring flights
A mistyped name can break a circuit and give too short a period. To catch it, say which flights
there are:

    declare DEL-BOM BOM-DEL
    declare BOM-BLR BLR-BOM  # the Bengaluru shuttle

A list may have any number of these lines, anywhere. If it has one, each FROM and TO must be
declared, or the list is refused:

    timetable: line 4: DEL-BMO isn't declared

A declared flight that no dependency names is in the timetable at minute 0.

**Without declarations, a typo still makes a new flight. A typo that spells another declared flight
is never caught.**

## The report

    Shortest period: 142 1/2 minutes (2:22 1/2)

    Critical circuit: 285 minutes over 2 repetitions
    Line  Kind      From     To       Minutes  Back
       5  aircraft  BOM-BLR  BLR-BOM      140     0
       6  aircraft  BLR-BOM  BOM-BLR      145     2

    Timetable: each flight leaves at this time, and again every period
    Flight   Minute   Time
    DEL-BOM    0      0:00
    BOM-BLR   47 1/2  0:47 1/2
    BLR-BOM  187 1/2  3:07 1/2
    BOM-DEL  205      3:25

    Slack: the minutes that each connection has to spare
    Line  Kind        From     To       Minutes  Back  Slack
       3  aircraft    DEL-BOM  BOM-DEL      170     0  35
       4  aircraft    BOM-DEL  DEL-BOM      175     3  47 1/2
       5  aircraft    BOM-BLR  BLR-BOM      140     0   0
       6  aircraft    BLR-BOM  BOM-BLR      145     2   0
       7  crew        BOM-DEL  DEL-BOM      205     3  17 1/2
       8  passengers  DEL-BOM  BOM-BLR      190     1   0
       9  passengers  BLR-BOM  BOM-DEL      160     1   0

    What if: the shortest period, in minutes, after one change
    Line  Kind      From     To       Minutes  Back  Add aircraft  Drop
       5  aircraft  BOM-BLR  BLR-BOM      140     0  125           125
       6  aircraft  BLR-BOM  BOM-BLR      145     2  139           139
    A change to any other line leaves the period as it is.

In the last table, `-` marks a connection that isn't an aircraft's, and `any` means that no circuit
would be left to limit the period.

| Option | What it does |
|-|-|
| `--add-aircraft LINE` | Puts a spare aircraft at that connection, which adds 1 to its BACK |
| `--drop LINE` | Leaves that connection out |
| `--no-what-if` | Skips the last table |

The first two can be repeated and mixed. They give the whole report for the changed network.

The exit code is 0 for a timetable, 1 if flights wait on each other in a circle within one
repetition (the circle is printed), 2 for a mistake in the list or the options, and 3 if output was
lost. If its reader goes away, as with `| head`, it ends quietly with 141.

## Speed
On four cores, a random network of 2,500 flights and 25,000 dependencies takes 0.1 s. Without the
last table, a million random dependencies take 3 to 4 s and about 600 MB.

Long chains of connections that reach back can be far slower, depending on their times and their
order in the list. The search can grow with the square of a chain's length. The last table searches
again for the critical circuit's connections, so it can grow with the cube. These times are for one
rotation of equal legs, each of which reaches back one repetition:

| Rotation | Listed first leg first | Listed last leg first |
|-|-|-|
| 600 legs, each with a crew line too | 0.1 s | 2 s |
| 2,500 legs, each with a crew line too | 2 s | 140 s |
| 40,000 legs, with `--no-what-if` | 0.2 s | 33 s |

## How sure it is
The proofs start at the dependencies and declarations that were read, and stop at the answer before
it's put into words. Between those, it's **proved** that:
- A list with dependencies and declarations is accepted exactly when each FROM and TO is declared.
  Its flights are then exactly the declared ones. A name that's called undeclared is the first such
  one, FROM before TO.
- The timetable satisfies every dependency in every repetition, and would at any longer period. Each
  slack is exactly the time to spare.
- Every flight has a time, none is before minute 0, and no other such timetable at that period lets
  any flight leave earlier.
- The critical circuit is a circuit of the listed dependencies, and the period equals its ratio. If
  none is given, the network has no circuit.
- No circuit has a greater ratio, and no timetable works at a shorter period.
- A network is called impossible exactly when it has a circle within one repetition, and the circle
  that's given is one.
- The search for the period always ends, without overflow, in such an answer. That holds for every
  list that's accepted, with any aircraft added or connections dropped.
- The requested changes take out just the dropped lines, add 1 to BACK for each added aircraft, and
  keep every flight. They're refused exactly when one names a line with no connection, or adds an
  aircraft to crew or passengers. The answer that's reported is for the list with those changes.
- Each what-if figure is the period of the list with that one edit, even where one figure is shared
  along an unbranched stretch.
- No change or set of changes lengthens the period, and one change off the critical circuit leaves
  it as it is.

One step is **checked on every run**, and not proved to succeed. A library puts the flights in order
or finds a circle among them. If it reported a false circle, failed its own check on the graph, or
was given more than 2^30 flights or dependencies, the program would stop before printing anything.
Each timetable and critical circuit is checked again too, though those checks are proved to pass.
Nothing is proved about time or memory.

These are **only tested**:
- Reading the list's lines and the options. It's proved only that an accepted list keeps its limits.
- Which names are the same flight, so that each is in the timetable once, and which spelling is shown.
- That changing a dash, or declaring every flight, changes no period, time, slack or what-if figure.
- Writing the answer out as text, and the exit codes. That includes which lines the what-if table
  shows, which column a figure goes in, and the "As listed" line above a changed network's report.
- That a circuit is shown from its first line, and takes no line twice.

The tests use examples, a model that tries every circuit, and test/audit.py, which audits the built
program's reports with exact fractions. The audit meets workable and impossible networks, those with
no circuit, both kinds of change, and lists with comments, blank lines and declarations.
