// Tests of the command with --day.
import server/scenarios { CommandResult, run_command }
import ../main { expect_refused, refusal, with_tool }
import ./lists {
  goa_and_delhi, goa_opening, readme_example, readme_on_grid_5, readme_opening,
  readme_what_if_on_grid_5,
}

// ---- Days that are flown ----

test "a day on a grid lists each flight's clock times" with scenarios {
  stdout = """
    {readme_opening}

    {readme_on_grid_5}

    Timetable: each flight leaves at this time, and again every period
    Flight   Minute  Time
    DEL-BOM    0     0:00
    BOM-BLR   45     0:45
    BLR-BOM  185     3:05
    BOM-DEL  200     3:20

    Slack: the minutes that each connection has to spare
    Line  Kind        From     To       Minutes  Back  Slack
       3  aircraft    DEL-BOM  BOM-DEL      170     0  30
       4  aircraft    BOM-DEL  DEL-BOM      175     3  60
       5  aircraft    BOM-BLR  BLR-BOM      140     0   0
       6  aircraft    BLR-BOM  BOM-BLR      145     2   5
       7  crew        BOM-DEL  DEL-BOM      205     3  30
       8  passengers  DEL-BOM  BOM-BLR      190     1   0
       9  passengers  BLR-BOM  BOM-DEL      160     1   0

    Day: 6 repetitions from 06:00 to 22:00
    Flight   Departures
    DEL-BOM  06:00 08:25 10:50 13:15 15:40 18:05
    BOM-BLR  06:45 09:10 11:35 14:00 16:25 18:50
    BLR-BOM  09:05 11:30 13:55 16:20 18:45 21:10
    BOM-DEL  09:20 11:45 14:10 16:35 19:00 21:25

    {readme_what_if_on_grid_5}

    """
  with_tool(() => {
    expect run_command("--grid 5 --day 06:00-22:00", input: readme_example)
      == CommandResult { stdout }
  })
}

test "all the options mix, and a departure may be at the day's end" with scenarios {
  stdout = """
    As listed, the shortest period on the grid is 180 minutes (3:00). In this report:
    - line 3 has one more aircraft

    {goa_opening}

    Shortest period on a 15-minute grid: 180 minutes (3:00)

    Critical circuit on the grid: 360 minutes over 2 repetitions
    Line  Kind      From     To       Minutes  Back  Rounded
       4  aircraft  DEL-BOM  BOM-DEL      170     0  180
       5  aircraft  BOM-DEL  DEL-BOM      170     2  180

    Chosen period: 210 minutes (3:30)

    Timetable: each flight leaves at this time, and again every period
    Flight   Minute  Time
    BOM-GOI    0     0:00
    DEL-BOM    0     0:00
    GOI-BLR  105     1:45
    BOM-DEL  180     3:00
    BLR-BOM  210     3:30

    Slack: the minutes that each connection has to spare
    Line  Kind        From     To       Minutes  Back  Slack
       1  aircraft    BOM-GOI  GOI-BLR      101     0    4
       2  aircraft    GOI-BLR  BLR-BOM      101     0    4
       3  aircraft    BLR-BOM  BOM-GOI      131     3  289
       4  aircraft    DEL-BOM  BOM-DEL      170     0   10
       5  aircraft    BOM-DEL  DEL-BOM      170     2   70
       6  passengers  DEL-BOM  BOM-GOI      182     1   28

    Day: 4 repetitions from 06:15 to 20:15
    Flight   Departures
    BOM-GOI  06:15 09:45 13:15 16:45
    DEL-BOM  06:15 09:45 13:15 16:45
    GOI-BLR  08:00 11:30 15:00 18:30
    BOM-DEL  09:15 12:45 16:15 19:45
    BLR-BOM  09:45 13:15 16:45 20:15

    """
  options = "--add-aircraft 3 --grid 15 --period 210 --day 06:15-20:15 --no-what-if"
  with_tool(() => {
    expect run_command(options, input: goa_and_delhi) == CommandResult { stdout }
  })
}

test "a day has fewer repetitions if they would take over 24 hours" with scenarios {
  input = """
    aircraft BOM-DXB BOM-DXB 485 1
    """
  stdout = """
    Shortest period: 485 minutes (8:05)

    Critical circuit: 485 minutes over 1 repetition
    Line  Kind      From     To       Minutes  Back
       1  aircraft  BOM-DXB  BOM-DXB      485     1

    Chosen period: 500 minutes (8:20)

    Timetable: each flight leaves at this time, and again every period
    Flight   Minute  Time
    BOM-DXB  0       0:00

    Slack: the minutes that each connection has to spare
    Line  Kind      From     To       Minutes  Back  Slack
       1  aircraft  BOM-DXB  BOM-DXB      485     1  15

    Day: 2 repetitions from 06:00 to 23:00
    Flight   Departures
    BOM-DXB  06:00 14:20

    What if: the shortest period, in minutes, after one change
    Line  Kind      From     To       Minutes  Back  Add aircraft  Drop
       1  aircraft  BOM-DXB  BOM-DXB      485     1  242 1/2       any
    A change to any other line leaves the period as it is.

    """
  with_tool(() => {
    expect run_command("--period 500 --day 06:00-23:00", input: input) == CommandResult { stdout }
  })
}

// ---- Days that are empty ----

test "a day in which no repetition fits exits with 4" with scenarios {
  input = """
    declare AI101 AI102 AI103
    passengers AI101 AI102 163 1
    """
  stdout = """
    No circuit limits the period.

    Chosen period: 90 minutes (1:30)

    Timetable: each flight leaves at this time, and again every period
    Flight  Minute  Time
    AI101    0      0:00
    AI103    0      0:00
    AI102   73      1:13

    Slack: the minutes that each connection has to spare
    Line  Kind        From   To     Minutes  Back  Slack
       2  passengers  AI101  AI102      163     1  0

    Day: no repetition fits from 07:00 to 08:00.

    """
  with_tool(() => {
    expect run_command("--period 90 --day 07:00-08:00", input: input)
      == CommandResult { exit_code: 4, stdout }
  })
}

test "a day that's empty still has the what-if table, and a short period has no day"
    with scenarios {
  with_tool(() => {
    empty = run_command("crewed.txt --grid 5 --day 06:00-07:00")
    expect empty.exit_code == 4
    expect empty.stdout.contains("\n\nDay: no repetition fits from 06:00 to 07:00.\n\nWhat if")
    expect run_command("crewed.txt --period 172 --day 06:00-22:00")
      == run_command("crewed.txt --period 172")
  })
}

// ---- Mistakes ----

test "a bad day is refused by name" with scenarios {
  value = each(
    "",
    "06:00",
    "06:00-",
    "6:00-22:00",
    "06:0-22:00",
    "+6:00-22:00",
    "0600-2200",
    "06:00-24:00",
    "06:60-22:00",
    "06:00-06:00",
    "22:00-06:00",
    "06:00-12:00-22:00",
    "06:00:00-22:00:00",
  )
  with_tool(() => expect_refused("--grid 5 --day {value}", naming: "--day"))
}

test "a day needs a period, and has to start on the grid" with scenarios {
  no_period = refusal("--day needs --period, since no circuit limits the period")
  with_tool(() => {
    expect run_command("crewed.txt --day 06:00-22:00") == refusal("--day needs --grid or --period")
    expect run_command("--grid 15 --day 06:10-22:00", input: goa_and_delhi)
      == refusal("--day must start at a multiple of --grid, in minutes from midnight")
    expect run_command("--grid 15 --day 06:15-22:01", input: goa_and_delhi).exit_code == 0
    expect run_command("--grid 5 --day 06:00-22:00", input: "crew a b 9 1") == no_period
    expect run_command("--grid 5 --day 06:00-22:00 --drop 1", input: "crew a a 9 1") == no_period
    expect run_command("--grid 5 --day 06:00-22:00", input: "crew a a 0 1").exit_code == 0
  })
}

test "two waves of a day are refused" with scenarios {
  options = "--period 150 --day 06:00-12:00 --day 16:00-22:00"
  with_tool(() => {
    expect run_command(options, input: readme_example)
      == refusal("--day was given twice (see --help)")
  })
}
