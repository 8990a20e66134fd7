// Tests of the command with --period and --grid.
import server/scenarios { CommandResult, run_command }
import ../main { expect_refused, refusal, with_tool }
import ./lists {
  any_period_opening, crewed_report, goa_and_delhi, goa_on_grid_5, goa_opening,
  goa_what_if_on_grid_5,
}

// The report on crewed.txt, with these lines in place of its timetable and slack.
fn crewed_report_around(middle: Str) -> Text {
  what_if = crewed_report.cut_text("What if").1 else panic("there's no what-if table")
  "{crewed_report.cut_text("Timetable").0}{middle}\n\nWhat if{what_if}"
}

// ---- A chosen period ----

test "a chosen period sets the timetable and the slack, and nothing else" with scenarios {
  chosen = """
    Chosen period: 180 minutes (3:00)

    Timetable: each flight leaves at this time, and again every period
    Flight   Minute  Time
    DEL-BOM    0     0:00
    BOM-GOI   10     0:10
    BOM-DEL  170     2:50

    Slack: the minutes that each connection has to spare
    Line  Kind        From     To       Minutes  Back  Slack
       1  aircraft    DEL-BOM  BOM-DEL      170     0    0
       2  aircraft    BOM-DEL  DEL-BOM      175     2   15
       3  crew        DEL-BOM  BOM-DEL      160     0   10
       4  crew        BOM-DEL  DEL-BOM      200     3  170
       5  passengers  DEL-BOM  BOM-GOI      190     1    0
    """
  with_tool(() => {
    expect run_command("crewed.txt --period 180")
      == CommandResult { stdout: crewed_report_around(chosen) }
  })
}

test "a period that's too short exits with 4, and still has the what-if table" with scenarios {
  stdout = crewed_report_around("Chosen period: 172 minutes (2:52) is too short.")
  with_tool(() => {
    expect run_command("crewed.txt --period 172") == CommandResult { exit_code: 4, stdout }
    expect run_command("crewed.txt --period 172 --no-what-if")
      == CommandResult { exit_code: 4, stdout: stdout.cut_text("\nWhat if").0 }
    expect run_command("crewed.txt --period 173").exit_code == 0
    expect run_command("crewed.txt --period 172 --add-aircraft 2").exit_code == 0
    expect run_command("--period 60", input: "crew a a 120 2").exit_code == 0
  })
}

test "with a chosen period, a network with no circuit has one opening line" with scenarios {
  opening = "No circuit limits the period.\n\nChosen period: 1 minute (0:01)\n\nTimetable"
  with_tool(() => {
    finished = run_command("--period 1", input: "crew a b 90 1")
    expect finished.exit_code == 0 and finished.stdout.starts_with(opening)
    expect finished.stdout.contains("b       89      1:29")
  })
}

test "the longest period can reach the furthest back" with scenarios {
  huge = 1_000_000_000_000_000_000
  with_tool(() => {
    expect run_command("--period {huge}", input: "crew a b 0 {huge}").stdout
      .ends_with("  {i128(huge) * huge}\n")
  })
}

// ---- A grid ----

test "another circuit can be the critical one on a grid" with scenarios {
  stdout = """
    {goa_opening}

    {goa_on_grid_5}

    Timetable: each flight leaves at this time, and again every period
    Flight   Minute  Time
    DEL-BOM    0     0:00
    BOM-GOI   10     0:10
    GOI-BLR  115     1:55
    BOM-DEL  170     2:50
    BLR-BOM  220     3:40

    Slack: the minutes that each connection has to spare
    Line  Kind        From     To       Minutes  Back  Slack
       1  aircraft    BOM-GOI  GOI-BLR      101     0   4
       2  aircraft    GOI-BLR  BLR-BOM      101     0   4
       3  aircraft    BLR-BOM  BOM-GOI      131     2   9
       4  aircraft    DEL-BOM  BOM-DEL      170     0   0
       5  aircraft    BOM-DEL  DEL-BOM      170     2  10
       6  passengers  DEL-BOM  BOM-GOI      182     1   3

    {goa_what_if_on_grid_5}

    """
  with_tool(() => {
    expect run_command("--grid 5", input: goa_and_delhi) == CommandResult { stdout }
  })
}

test "the exact period can be too short on a grid" with scenarios {
  stdout = """
    {goa_opening}

    {goa_on_grid_5}

    Chosen period: 170 minutes (2:50) is too short.

    {goa_what_if_on_grid_5}

    """
  with_tool(() => {
    expect run_command("--grid 5 --period 170", input: goa_and_delhi)
      == CommandResult { exit_code: 4, stdout }
  })
}

test "a network with no circuit gets a grid timetable for any period" with scenarios {
  input = """
    aircraft AI101 AI102 171 0
    aircraft AI102 AI101 175 2
    passengers AI102 AI103 42 1
    """
  stdout = """
    As listed, the shortest period on the grid is 180 minutes (3:00). In this report:
    - line 2 is dropped

    {any_period_opening}

    Timetable: each flight leaves at this time, and again every period
    Flight  Minute  Time
    AI101     0     0:00
    AI102   180     3:00
    AI103   230     3:50

    Slack: the minutes that each connection has to spare
    Line  Kind        From   To     Minutes  Back  Slack
       1  aircraft    AI101  AI102      171     0  9
       3  passengers  AI102  AI103       42     1  8

    """
  with_tool(() => {
    expect run_command("--grid 10 --drop 2", input: input) == CommandResult { stdout }
  })
}

test "a period on a grid is never below the grid, and may pass 10^18" with scenarios {
  with_tool(() => {
    expect run_command("--grid 15", input: "crew a a 0 1").stdout
      .contains("on a 15-minute grid: 15 minutes (0:15)\n\nCritical circuit on the grid: 0 minutes")
    expect run_command("--grid 1440", input: "crew a a 1000000000000000000 1").stdout
      .contains("on a 1440-minute grid: 1000000000000000800 minutes")
  })
}

test "as listed, a network with no period says nothing of the grid" with scenarios {
  with_tool(() => {
    expect run_command("--grid 5 --drop 1", input: "crew a b 1 0").stdout
      .starts_with("As listed, no circuit limits the period. In")
    expect run_command("--grid 5 --add-aircraft 1", input: "aircraft a a 1 0").stdout
      .starts_with("As listed, the network is impossible. In")
  })
}

// ---- Impossible networks, and mistakes ----

test "an impossible network is reported the same way with any options" with scenarios {
  options = each("--period 1", "--grid 5", "--grid 5 --period 60", "--grid 5 --day 06:00-22:00")
  input = "crew a a 1 0\ncrew b b 1 0"
  with_tool(() => {
    expect run_command(options, input: input) == run_command("", input: input)
    expect run_command("{options} --drop 1", input: input) == run_command("--drop 1", input: input)
  })
}

test "a bad period is refused by name" with scenarios {
  value = each("", "0", "-5", "172.5", "3h", "1000000000000000001", "99999999999999999999")
  with_tool(() => expect_refused("--period {value}", naming: "--period"))
}

test "a bad grid is refused by name, and so is a period that's off it" with scenarios {
  value = each("", "0", "-5", "2.5", "5m", "1441")
  with_tool(() => {
    expect_refused("--grid {value}", naming: "--grid")
    expect run_command("crewed.txt --grid 15 --period 200")
      == refusal("--period must be a multiple of --grid")
  })
}

test "a second grid, period or day is refused by name, before the list is read" with scenarios {
  (option, good, other, bad) = each(
    ("--grid", "5", "10", "0"),
    ("--period", "180", "190", "0"),
    ("--day", "06:00-12:00", "16:00-22:00", "noon"),
  )
  (first, second) = each((good, good), (good, other), (bad, good), (good, bad))
  joint = each(" ", "=")
  rest = if option == "--grid" { "--period 180" } else { "--grid 5" }
  file = each("crewed.txt", "missing")
  with_tool(() => {
    finished = run_command("{option} {first} {file} {rest} {option}{joint}{second}")
    expect finished.exit_code == 2 and finished.stdout == ""
    expect finished.stderr.starts_with("timetable: {option} ")
  })
}
