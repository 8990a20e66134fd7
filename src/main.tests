// These tests run the real main on a simulated machine. So do those in command/, which has a file
// for each of the other features: changes, names, periods, days and slots.
import server/scenarios { CommandResult, run_command, start_command }
import ./command/lists {
  any_period_opening, crewed_report, crewed_shuttle, readme_example, readme_opening,
}

pub fn with_tool(scene: fn()) {
  scenarios.run(main, autostart: false, files: [("crewed.txt", crewed_shuttle)], scene)
}

pub fn refusal(message: Str) -> CommandResult {
  CommandResult { exit_code: 2, stderr: "timetable: {message}\n" }
}

pub fn expect_refused(options: Str, naming: Str) {
  finished = run_command("crewed.txt {options}")
  expect finished.exit_code == 2 and finished.stdout == ""
  expect finished.stderr.lines()[0].contains(naming)
}

// ---- The report with no options ----

test "README.md's first example runs as it's shown" with scenarios {
  stdout = """
    {readme_opening}

    Timetable: each flight leaves at this time, and again every period
    Flight   Minute   Time
    DEL-BOM    0      0:00
    BOM-BLR   47 1/2  0:47 1/2
    BLR-BOM  187 1/2  3:07 1/2
    BOM-DEL  205      3:25

    Slack: the minutes that each connection has to spare
    Line  Kind        From     To       Minutes  Back  Slack
       3  aircraft    DEL-BOM  BOM-DEL      170     0  35
       4  aircraft    BOM-DEL  DEL-BOM      175     3  47 1/2
       5  aircraft    BOM-BLR  BLR-BOM      140     0   0
       6  aircraft    BLR-BOM  BOM-BLR      145     2   0
       7  crew        BOM-DEL  DEL-BOM      205     3  17 1/2
       8  passengers  DEL-BOM  BOM-BLR      190     1   0
       9  passengers  BLR-BOM  BOM-DEL      160     1   0

    What if: the shortest period, in minutes, after one change
    Line  Kind      From     To       Minutes  Back  Add aircraft  Drop
       5  aircraft  BOM-BLR  BLR-BOM      140     0  125           125
       6  aircraft  BLR-BOM  BOM-BLR      145     2  139           139
    A change to any other line leaves the period as it is.

    """
  with_tool(() => {
    expect run_command("", input: readme_example) == CommandResult { stdout }
  })
}

test "a circle within one repetition is shown, and exits with 1" with scenarios {
  input = "crew a b 90 1\naircraft b c 60 0\npassengers c b 45 0"
  stdout = """
    Impossible: these flights wait on each other within one repetition.
    Line  Kind        From  To  Minutes  Back
       2  aircraft    b     c        60     0
       3  passengers  c     b        45     0
    One of these connections has to be dropped, or has to reach back a repetition.

    """
  with_tool(() => {
    expect run_command("", input: input) == CommandResult { exit_code: 1, stdout }
  })
}

test "a network with no circuit gets a timetable for any period" with scenarios {
  stdout = """
    {any_period_opening}

    Timetable: each flight leaves at this time, and again every period
    Flight  Minute  Time
    a        0      0:00
    b       90      1:30

    Slack: the minutes that each connection has to spare
    Line  Kind  From  To  Minutes  Back  Slack
       1  crew  a     b        90     1  0

    """
  with_tool(() => {
    expect run_command("", input: "crew a b 90 1") == CommandResult { stdout }
  })
}

// ---- Input and output ----

test "reads a file, or standard input" with scenarios {
  with_tool(() => {
    expected = CommandResult { stdout: crewed_report }
    expect run_command("crewed.txt") == expected
    expect run_command("", input: crewed_shuttle) == expected
    expect run_command("-", input: crewed_shuttle) == expected
  })
}

test "a list may have a byte-order mark, CR LF, tabs and any case" with scenarios {
  input =
    "\u{feff}# feeders\r\n\r\nCREW AI101 AI102 90 1  # out\r\n\tPassengers ai102 AI103 45 0\r\n"
  stdout = """
    {any_period_opening}

    Timetable: each flight leaves at this time, and again every period
    Flight  Minute  Time
    AI101     0     0:00
    AI102    90     1:30
    AI103   135     2:15

    Slack: the minutes that each connection has to spare
    Line  Kind        From   To     Minutes  Back  Slack
       3  crew        AI101  AI102       90     1  0
       4  passengers  AI102  AI103       45     0  0

    """
  with_tool(() => {
    expect run_command("", input: input) == CommandResult { stdout }
  })
}

test "input that can't be used exits with 2" with scenarios {
  with_tool(() => {
    expect run_command("x") == refusal("\"x\": no such file or folder")
    expect run_command("", input: "") == refusal("no dependencies are listed")
    expect run_command("", input: "\ncrew a b 5")
      == refusal("line 2: expected five columns: KIND FROM TO MINUTES BACK")
  })
}

test "a total that's too large, or an invisible character, is refused at its line" with scenarios {
  with_tool(() => {
    expect run_command("", input: "crew A B 1000000000000000000 1\ncrew B A 1 1\n")
      == refusal("line 2: the MINUTES or BACK column adds up to more than 10^18")
    expect run_command(
      "",
      input: "aircraft AI101 AI102 170 0\naircraft AI102 AI101\u{200b} 175 1\n",
    ) == refusal("line 2: a flight's name has a control character or an invisible one")
  })
}

test "a comment that ends in a lone CR doesn't hide the rest of the list" with scenarios {
  input = "crew x x 60 1 # standby\raircraft a b 170 0\raircraft b a 175 1\r"
  with_tool(() => {
    expect run_command("", input: input) == refusal("line 1: each line must end with LF or CR LF")
  })
}

test "a reader that goes away ends the tool with 141" with scenarios {
  with_tool(() => {
    process = start_command("crewed.txt")
    process.close_output()
    expect process.wait_for_exit(1m) == 141
  })
}

// ---- The help ----

test "the help describes the list" with scenarios {
  with_tool(() => {
    help = run_command("--help").stdout
    expect help.contains("KIND FROM TO MINUTES BACK") and help.contains("declare NAME...")
  })
}

test "the help describes a timetable to publish" with scenarios {
  words =
    each("--grid G", "--period P", "--day HH:MM-HH:MM", "--slot FLIGHT=MINUTE", "exit code is 4")
  with_tool(() => { expect run_command("--help").stdout.contains(words) })
}
