// Tests of the command on flights' names, and on declaring them.
import random
import server/scenarios { CommandResult, run_command }
import ../main { refusal, with_tool }
import ../samples { Link, lines_for, network_of, random_links }

// These are for two circuits that tie, one through B and one through C, which is declared first.
const tied_opening = """
  Shortest period: 180 minutes (3:00)

  Critical circuit: 180 minutes over 1 repetition
  Line  Kind      From  To  Minutes  Back
     2  aircraft  A     B        60     0
     4  aircraft  B     D        60     0
     6  aircraft  D     A        60     1
  """

const tied_timetable = """
  Timetable: each flight leaves at this time, and again every period
  Flight  Minute  Time
  A         0     0:00
  C        60     1:00
  B        60     1:00
  D       120     2:00
  """

fn expect_same_but_for_the_timetable(declared: Str, plain: Str) {
  expect declared.cut_text("Timetable").0 == plain.cut_text("Timetable").0
  expect declared.cut_text("Slack:").1 == plain.cut_text("Slack:").1
}

// ---- Dashes ----

test "a name with another kind of dash is the same flight" with scenarios {
  input = """
    aircraft DEL-BOM BOM-DEL 170 0
    aircraft BOM-DEL DEL\u{2011}BOM 175 1
    crew X X 60 1
    """
  stdout = """
    Shortest period: 345 minutes (5:45)

    Critical circuit: 345 minutes over 1 repetition
    Line  Kind      From     To       Minutes  Back
       1  aircraft  DEL-BOM  BOM-DEL      170     0
       2  aircraft  BOM-DEL  DEL-BOM      175     1

    Timetable: each flight leaves at this time, and again every period
    Flight   Minute  Time
    DEL-BOM    0     0:00
    X          0     0:00
    BOM-DEL  170     2:50

    Slack: the minutes that each connection has to spare
    Line  Kind      From     To       Minutes  Back  Slack
       1  aircraft  DEL-BOM  BOM-DEL      170     0    0
       2  aircraft  BOM-DEL  DEL-BOM      175     1    0
       3  crew      X        X             60     1  285

    What if: the shortest period, in minutes, after one change
    Line  Kind      From     To       Minutes  Back  Add aircraft  Drop
       1  aircraft  DEL-BOM  BOM-DEL      170     0  172 1/2       60
       2  aircraft  BOM-DEL  DEL-BOM      175     1  172 1/2       60
    A change to any other line leaves the period as it is.

    """
  with_tool(() => {
    expect run_command("", input: input) == CommandResult { stdout }
  })
}

test "mixed dashes don't hide a circle, and a flight keeps its first dash" with scenarios {
  input = """
    crew DEL\u{2013}BOM BOM-DEL 170 0
    passengers bom\u{2212}del DEL\u{2014}BOM 160 0
    """
  stdout = """
    Impossible: these flights wait on each other within one repetition.
    Line  Kind        From     To       Minutes  Back
       1  crew        DEL\u{2013}BOM  BOM-DEL      170     0
       2  passengers  BOM-DEL  DEL\u{2013}BOM      160     0
    One of these connections has to be dropped, or has to reach back a repetition.

    """
  with_tool(() => {
    expect run_command("", input: input) == CommandResult { exit_code: 1, stdout }
  })
}

// ---- What a declaration refuses ----

test "a mistyped name is refused if the flights are declared" with scenarios {
  input = """
    declare DEL-BOM BOM-DEL
    aircraft DEL-BOM BOM-DEL 170 0
    aircraft BOM-DEL Del-Bmo 175 1
    """
  with_tool(() => {
    expect run_command("", input: input) == refusal("line 3: Del-Bmo isn't declared")
  })
}

test "an undeclared name is shown whole, as it's spelled" with scenarios {
  name = each("del\u{2011}Goi", "क्\u{200d}ष\u{200c}", `{"a\b"}`, "दिल्ली".repeat(500))
  with_tool(() => {
    expect run_command("", input: "declare a\ncrew a {name} 1 1")
      == refusal("line 2: {name} isn't declared")
  })
}

test "an undeclared name is refused on a dropped line, and in an impossible list" with scenarios {
  input = """
    declare AI101 AI102
    crew AI101 AI102 170 0
    crew AI102 AI101 175 0
    passengers AI102 AI103 160 1
    passengers AI104 AI101 160 1
    """
  with_tool(() => {
    expect run_command("--drop 4", input: input) == refusal("line 4: AI103 isn't declared")
  })
}

test "a declaration with no name is reported before an undeclared name above it" with scenarios {
  input = """
    declare AI101 AI102
    aircraft AI101 AI120 170 0
    aircraft AI102 AI101 175 1
    declare  # the rest
    """
  with_tool(() => {
    expect run_command("", input: input)
      == refusal("line 4: expected at least one flight's name after declare")
  })
}

test "a declaration isn't a connection" with scenarios {
  input = """
    declare AI101 AI102
    aircraft AI101 AI102 170 0
    aircraft AI102 AI101 175 1
    """
  option = each("--add-aircraft", "--drop")
  with_tool(() => {
    expect run_command("{option} 1", input: input) == refusal("there's no connection on line 1")
  })
}

// ---- What a declaration adds to a report ----

test "a declaration spells and orders flights, and puts each in the timetable" with scenarios {
  input = """
    declare GOI-BOM DEL-BOM  # Goa isn't connected yet
    aircraft del\u{2010}bom BOM-DEL 170 0
    aircraft BOM-DEL DEL-BOM 175 2
    DECLARE bom-del Del-Bom BOM-GOI
    """
  stdout = """
    Shortest period: 172 1/2 minutes (2:52 1/2)

    Critical circuit: 345 minutes over 2 repetitions
    Line  Kind      From     To       Minutes  Back
       2  aircraft  DEL-BOM  BOM-DEL      170     0
       3  aircraft  BOM-DEL  DEL-BOM      175     2

    Timetable: each flight leaves at this time, and again every period
    Flight   Minute  Time
    GOI-BOM    0     0:00
    DEL-BOM    0     0:00
    BOM-GOI    0     0:00
    BOM-DEL  170     2:50

    Slack: the minutes that each connection has to spare
    Line  Kind      From     To       Minutes  Back  Slack
       2  aircraft  DEL-BOM  BOM-DEL      170     0  0
       3  aircraft  BOM-DEL  DEL-BOM      175     2  0

    What if: the shortest period, in minutes, after one change
    Line  Kind      From     To       Minutes  Back  Add aircraft  Drop
       2  aircraft  DEL-BOM  BOM-DEL      170     0  115           any
       3  aircraft  BOM-DEL  DEL-BOM      175     2  115           any
    A change to any other line leaves the period as it is.

    """
  with_tool(() => {
    expect run_command("", input: input) == CommandResult { stdout }
  })
}

test "a declaration spells and orders the day's flights, and those that miss their slots"
    with scenarios {
  input = "declare Spare c b a\ncrew A B 60 0\ncrew A C 60 0"
  day = "Spare   06:00\na       06:05\nc       07:05\nb       07:05\n"
  missed = "c          0        60\nb          5        60\nNo period can keep them all.\n"
  with_tool(() => {
    expect run_command("--period 90 --slot A=5 --day 06:00-08:00", input: input).stdout
      .ends_with(day)
    expect run_command("--period 90 --slot B=5 --slot C=0", input: input).stdout.ends_with(missed)
  })
}

test "changes count a declaration's line, and keep its flights" with scenarios {
  input = """
    aircraft 101 102 170 0
    aircraft 102 101 175 1
    declare 101 102 103 104
    passengers 102 103 160 0
    passengers 103 104 90 1
    """
  stdout = """
    As listed, the shortest period is 345 minutes (5:45). In this report:
    - line 2 has one more aircraft
    - line 5 is dropped

    Shortest period: 172 1/2 minutes (2:52 1/2)

    Critical circuit: 345 minutes over 2 repetitions
    Line  Kind      From  To   Minutes  Back
       1  aircraft  101   102      170     0
       2  aircraft  102   101      175     2

    Timetable: each flight leaves at this time, and again every period
    Flight  Minute  Time
    101       0     0:00
    104       0     0:00
    102     170     2:50
    103     330     5:30

    Slack: the minutes that each connection has to spare
    Line  Kind        From  To   Minutes  Back  Slack
       1  aircraft    101   102      170     0  0
       2  aircraft    102   101      175     2  0
       4  passengers  102   103      160     0  0

    What if: the shortest period, in minutes, after one change
    Line  Kind      From  To   Minutes  Back  Add aircraft  Drop
       1  aircraft  101   102      170     0  115           any
       2  aircraft  102   101      175     2  115           any
    A change to any other line leaves the period as it is.

    """
  with_tool(() => {
    expect run_command("--add-aircraft 2 --drop 5", input: input) == CommandResult { stdout }
  })
}

// ---- Declarations break no ties ----

test "declarations don't change which of several tied circuits is shown" with scenarios {
  tied = "aircraft a b 60 1\naircraft b a 60 1\ncrew b c 60 1\ncrew c b 60 1\ncrew c c 60 1\n"
  names = each("a b c", "a c b", "b a c", "b c a", "c a b", "c b a")
  with_tool(() => {
    plain = run_command("", input: tied).stdout
    declared = run_command("", input: "{tied}declare {names}").stdout
    expect plain.contains("What if")
    expect_same_but_for_the_timetable(declared, plain)
  })
}

test "declarations don't change which circuit is shown when rounding makes a tie" with scenarios {
  tied = "aircraft a b 56 1\naircraft b a 60 1\ncrew b c 57 1\ncrew c b 58 1\ncrew c c 59 1\n"
  names = each("a b c", "a c b", "b a c", "b c a", "c a b", "c b a")
  with_tool(() => {
    plain = run_command("--grid 5", input: tied).stdout
    declared = run_command("--grid 5", input: "{tied}declare {names}").stdout
    expect plain.contains("5-minute grid: 60 minutes") and plain.contains("What if")
    expect_same_but_for_the_timetable(declared, plain)
  })
}

test "a declaration above tied circuits orders the flights, but doesn't choose the circuit"
    with scenarios {
  input = """
    declare A C B D
    aircraft A B 60 0
    crew A C 60 0
    aircraft B D 60 0
    crew C D 60 0
    aircraft D A 60 1
    """
  stdout = """
    {tied_opening}

    {tied_timetable}

    Slack: the minutes that each connection has to spare
    Line  Kind      From  To  Minutes  Back  Slack
       2  aircraft  A     B        60     0  0
       3  crew      A     C        60     0  0
       4  aircraft  B     D        60     0  0
       5  crew      C     D        60     0  0
       6  aircraft  D     A        60     1  0

    What if: the shortest period, in minutes, after one change
    Line  Kind      From  To  Minutes  Back  Add aircraft  Drop
       2  aircraft  A     B        60     0  180           180
       4  aircraft  B     D        60     0  180           180
       6  aircraft  D     A        60     1   90           any
    A change to any other line leaves the period as it is.

    """
  with_tool(() => {
    expect run_command("", input: input) == CommandResult { stdout }
  })
}

test "a declaration above circuits that tie on the grid doesn't choose among them" with scenarios {
  input = """
    declare A C B D
    aircraft A B 60 0
    crew A C 56 0
    aircraft B D 60 0
    crew C D 57 0
    aircraft D A 60 1
    """
  stdout = """
    {tied_opening}

    Shortest period on a 5-minute grid: 180 minutes (3:00)

    Critical circuit on the grid: 180 minutes over 1 repetition
    Line  Kind      From  To  Minutes  Back  Rounded
       2  aircraft  A     B        60     0  60
       4  aircraft  B     D        60     0  60
       6  aircraft  D     A        60     1  60

    {tied_timetable}

    Slack: the minutes that each connection has to spare
    Line  Kind      From  To  Minutes  Back  Slack
       2  aircraft  A     B        60     0  0
       3  crew      A     C        56     0  4
       4  aircraft  B     D        60     0  0
       5  crew      C     D        57     0  3
       6  aircraft  D     A        60     1  0

    What if: the shortest period on the grid, in minutes, after one change
    Line  Kind      From  To  Minutes  Back  Add aircraft  Drop
       2  aircraft  A     B        60     0  180           180
       4  aircraft  B     D        60     0  180           180
       6  aircraft  D     A        60     1   90           any
    A change to any other line leaves the period as it is.

    """
  with_tool(() => {
    expect run_command("--grid 5", input: input) == CommandResult { stdout }
  })
}

test "a declaration doesn't choose among an impossible network's circles" with scenarios {
  input = """
    declare B A C
    crew A B 60 0
    crew A C 60 0
    crew B A 60 0
    crew C A 60 0
    """
  stdout = """
    Impossible: these flights wait on each other within one repetition.
    Line  Kind  From  To  Minutes  Back
       2  crew  A     B        60     0
       4  crew  B     A        60     0
    One of these connections has to be dropped, or has to reach back a repetition.

    """
  with_tool(() => {
    expect run_command("", input: input) == CommandResult { exit_code: 1, stdout }
  })
}

test "declaring every flight, anywhere and in any order, changes only the timetable's rows" (
  seed: u64,
) with scenarios {
  var rng = random.new(seed)

  // All routes forward between two flights tie, once they're rounded to any grid.
  (grid, least_back) = (1 + rng.below(2), rng.below(2))
  network = network_of((random_links(edit rng) + random_links(edit rng)).map(link => {
    minutes = 2 * max(link.to - link.from, 1) - link.minutes % grid
    back = if link.from < link.to { 0 } else { max(link.back % 2, least_back) }
    Link { ..link, minutes, back }
  }))

  var lines = lines_for(network), names = network.flights + ["spare"]
  rng.shuffle(edit names)
  for name in names {
    place = if rng.below(2) == 0 { 0 } else { rng.below(lines.size + 1) }
    lines.insert(place, "declare {name}")
  }

  dropped = lines.find_where(line => not line.starts_with("declare")) else panic("none is listed")
  options =
    "{if grid > 1 { "--grid {grid}" } else { "" }} {["", "--drop {dropped + 1}"][rng.below(2)]}"
  input = lines.join("\n")
  with_tool(() => {
    declared = run_command(options, input: input)
    plain = run_command(options, input: input.replace("declare", "#"))
    expect declared.exit_code == plain.exit_code and declared.stderr == ""
    expect_same_but_for_the_timetable(declared.stdout, plain.stdout)
  })
}
