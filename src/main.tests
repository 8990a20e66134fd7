// These tests run the real main on a simulated machine.
import server/scenarios { CommandResult, run_command, start_command }
import ./command/lists {
  any_period_opening, crewed_report, crewed_shuttle, readme_example, readme_opening,
}

pub fn with_tool(scene: fn()) {
  scenarios.run(main, autostart: false, files: [("crewed.txt", crewed_shuttle)], scene)
}

pub fn refusal(message: Str) -> CommandResult {
  CommandResult { exit_code: 2, stderr: "timetable: {message}\n" }
}

test "reads a file, or standard input" with scenarios {
  with_tool(() => {
    expected = CommandResult { stdout: crewed_report }
    expect run_command("crewed.txt") == expected
    expect run_command("", input: crewed_shuttle) == expected
    expect run_command("-", input: crewed_shuttle) == expected
  })
}

test "a circle within one repetition is shown, and exits with 1" with scenarios {
  input = "crew a b 90 1\naircraft b c 60 0\npassengers c b 45 0"
  stdout = """
    Impossible: these flights wait on each other within one repetition.
    Line  Kind        From  To  Minutes  Back
       2  aircraft    b     c        60     0
       3  passengers  c     b        45     0
    One of these connections has to be dropped, or has to reach back a repetition.

    """
  with_tool(() => {
    expect run_command("", input: input) == CommandResult { exit_code: 1, stdout }
  })
}

test "a network with no circuit gets a timetable for any period" with scenarios {
  stdout = """
    {any_period_opening}

    Timetable: each flight leaves at this time, and again every period
    Flight  Minute  Time
    a        0      0:00
    b       90      1:30

    Slack: the minutes that each connection has to spare
    Line  Kind  From  To  Minutes  Back  Slack
       1  crew  a     b        90     1  0

    """
  with_tool(() => {
    expect run_command("", input: "crew a b 90 1") == CommandResult { stdout }
  })
}

test "requested changes give the report for the edited list" with scenarios {
  preface = """
    As listed, the shortest period is 172 1/2 minutes (2:52 1/2). In this report:
    - line 2 has one more aircraft
    - line 2 has one more aircraft
    - line 3 is dropped
    """
  edited = crewed_shuttle.replace("175 2", "175 4").replace("crew       DEL-BOM", "#")
  with_tool(() => {
    stdout = "{preface}\n\n{run_command("", input: edited).stdout}"
    expect stdout.contains("Shortest period: 123 1/3 minutes")
    expect run_command("crewed.txt --add-aircraft 2 --drop 3 --add-aircraft 2")
      == CommandResult { stdout }
  })
}

test "a change can mend an impossible network" with scenarios {
  with_tool(() => {
    mended = run_command("--add-aircraft 1", input: "aircraft a a 1 0")
    expect mended.exit_code == 0
    expect mended.stdout.starts_with("As listed, the network is impossible.")
    expect mended.stdout.contains("Shortest period: 1 minute (0:01)")
  })
}

test "the last connection can be dropped" with scenarios {
  with_tool(() => {
    expect run_command("--drop 1", input: "crew a a 9 1").stdout.contains("No circuit limits")
  })
}

// The report on crewed.txt with these options, without the preface that lists them.
fn report_after(options: Str) -> Text {
  finished = run_command("crewed.txt {options}")
  expect finished.exit_code == 0 and finished.stderr == ""
  finished.stdout.cut_text("\n\n").1 else panic("there's no preface")
}

test "dropping a line twice is the same as once" with scenarios {
  line = each(1..=5)
  with_tool(() => {
    expect report_after("--drop {line} --drop {line}") == report_after("--drop {line}")
    expect report_after("--drop {line}") != crewed_report
  })
}

test "a dropped line stays dropped if an aircraft is added to it" with scenarios {
  with_tool(() => {
    without_first_line = run_command("", input: "#{crewed_shuttle}").stdout
    expect report_after("--drop 1 --add-aircraft 1") == without_first_line
    expect report_after("--add-aircraft 1 --drop 1") == without_first_line
  })
}

test "a flight stays in the timetable after its last connection is dropped" with scenarios {
  timetable = """
    Flight   Minute  Time
    DEL-BOM    0     0:00
    BOM-GOI    0     0:00
    BOM-DEL  170     2:50
    """
  with_tool(() => {
    changed = report_after("--drop 5")
    expect changed.contains(timetable) and changed.count("BOM-GOI") == 1
  })
}

test "a change that leaves a circle still exits with 1" with scenarios {
  with_tool(() => {
    expect run_command("--drop 1", input: "crew a a 1 0\ncrew b b 1 0").exit_code == 1
  })
}

test "a change that names the wrong line is refused" with scenarios {
  with_tool(() => {
    expect run_command("crewed.txt --drop 6") == refusal("there's no connection on line 6")
    expect run_command("crewed.txt --add-aircraft 0") == refusal("there's no connection on line 0")
    expect run_command("crewed.txt --add-aircraft 3")
      == refusal("line 3 isn't an aircraft connection")
    expect run_command("crewed.txt --drop 3 --add-aircraft 3")
      == refusal("line 3 isn't an aircraft connection")
    expect run_command("--drop 1", input: "# a comment\n{crewed_shuttle}")
      == refusal("there's no connection on line 1")
  })
}

test "the table of single changes marks what doesn't apply, and can be left out" with scenarios {
  with_tool(() => {
    expect run_command("", input: "crew a a 9 1").stdout.contains("9     1  -             any\n")
    expect run_command("crewed.txt --no-what-if").stdout == crewed_report.cut_text("\nWhat if").0
  })
}

test "input that can't be used exits with 2" with scenarios {
  with_tool(() => {
    expect run_command("x") == refusal("\"x\": no such file or folder")
    expect run_command("", input: "") == refusal("no dependencies are listed")
    expect run_command("", input: "\ncrew a b 5")
      == refusal("line 2: expected five columns: KIND FROM TO MINUTES BACK")
  })
}

test "a comment that ends in a lone CR doesn't hide the rest of the list" with scenarios {
  input = "crew x x 60 1 # standby\raircraft a b 170 0\raircraft b a 175 1\r"
  with_tool(() => {
    expect run_command("", input: input) == refusal("line 1: each line must end with LF or CR LF")
  })
}

pub fn expect_refused(options: Str, naming: Str) {
  finished = run_command("crewed.txt {options}")
  expect finished.exit_code == 2 and finished.stdout == ""
  expect finished.stderr.lines()[0].contains(naming)
}

test "the help describes the list" with scenarios {
  with_tool(() => {
    help = run_command("--help").stdout
    expect help.contains("KIND FROM TO MINUTES BACK") and help.contains("declare NAME...")
  })
}

test "the help describes a timetable to publish" with scenarios {
  words =
    each("--grid G", "--period P", "--day HH:MM-HH:MM", "--slot FLIGHT=MINUTE", "exit code is 4")
  with_tool(() => { expect run_command("--help").stdout.contains(words) })
}

test "a reader that goes away ends the tool with 141" with scenarios {
  with_tool(() => {
    process = start_command("crewed.txt")
    process.close_output()
    expect process.wait_for_exit(1m) == 141
  })
}

test "README.md's first example runs as it's shown" with scenarios {
  stdout = """
    {readme_opening}

    Timetable: each flight leaves at this time, and again every period
    Flight   Minute   Time
    DEL-BOM    0      0:00
    BOM-BLR   47 1/2  0:47 1/2
    BLR-BOM  187 1/2  3:07 1/2
    BOM-DEL  205      3:25

    Slack: the minutes that each connection has to spare
    Line  Kind        From     To       Minutes  Back  Slack
       3  aircraft    DEL-BOM  BOM-DEL      170     0  35
       4  aircraft    BOM-DEL  DEL-BOM      175     3  47 1/2
       5  aircraft    BOM-BLR  BLR-BOM      140     0   0
       6  aircraft    BLR-BOM  BOM-BLR      145     2   0
       7  crew        BOM-DEL  DEL-BOM      205     3  17 1/2
       8  passengers  DEL-BOM  BOM-BLR      190     1   0
       9  passengers  BLR-BOM  BOM-DEL      160     1   0

    What if: the shortest period, in minutes, after one change
    Line  Kind      From     To       Minutes  Back  Add aircraft  Drop
       5  aircraft  BOM-BLR  BLR-BOM      140     0  125           125
       6  aircraft  BLR-BOM  BOM-BLR      145     2  139           139
    A change to any other line leaves the period as it is.

    """
  with_tool(() => {
    expect run_command("", input: readme_example) == CommandResult { stdout }
  })
}

test "several aircraft on one line can mend an impossible network" with scenarios {
  input = "aircraft DEL-BOM BOM-DEL 170 0\ncrew BOM-DEL DEL-BOM 176 0\n"
  stdout = """
    As listed, the network is impossible. In this report:
    - line 1 has one more aircraft
    - line 1 has one more aircraft
    - line 1 has one more aircraft

    Shortest period: 115 1/3 minutes (1:55 1/3)

    Critical circuit: 346 minutes over 3 repetitions
    Line  Kind      From     To       Minutes  Back
       1  aircraft  DEL-BOM  BOM-DEL      170     3
       2  crew      BOM-DEL  DEL-BOM      176     0

    Timetable: each flight leaves at this time, and again every period
    Flight   Minute  Time
    BOM-DEL    0     0:00
    DEL-BOM  176     2:56

    Slack: the minutes that each connection has to spare
    Line  Kind      From     To       Minutes  Back  Slack
       1  aircraft  DEL-BOM  BOM-DEL      170     3  0
       2  crew      BOM-DEL  DEL-BOM      176     0  0

    What if: the shortest period, in minutes, after one change
    Line  Kind      From     To       Minutes  Back  Add aircraft  Drop
       1  aircraft  DEL-BOM  BOM-DEL      170     3  86 1/2        any
       2  crew      BOM-DEL  DEL-BOM      176     0   -            any
    A change to any other line leaves the period as it is.

    """
  with_tool(() => {
    expect run_command("--add-aircraft 1 --add-aircraft 1 --add-aircraft 1", input: input)
      == CommandResult { stdout }
  })
}

test "a list may have a byte-order mark, CR LF, tabs and any case" with scenarios {
  input =
    "\u{feff}# feeders\r\n\r\nCREW AI101 AI102 90 1  # out\r\n\tPassengers ai102 AI103 45 0\r\n"
  stdout = """
    {any_period_opening}

    Timetable: each flight leaves at this time, and again every period
    Flight  Minute  Time
    AI101     0     0:00
    AI102    90     1:30
    AI103   135     2:15

    Slack: the minutes that each connection has to spare
    Line  Kind        From   To     Minutes  Back  Slack
       3  crew        AI101  AI102       90     1  0
       4  passengers  AI102  AI103       45     0  0

    """
  with_tool(() => {
    expect run_command("", input: input) == CommandResult { stdout }
  })
}

test "an added aircraft may take the BACK column past 10^18" with scenarios {
  input = "aircraft A B 999999999999999999 0\naircraft B A 1 1000000000000000000\n"
  stdout = """
    As listed, the shortest period is 1 minute (0:01). In this report:
    - line 2 has one more aircraft

    Shortest period: 0 1000000000000000000/1000000000000000001 minutes (0:00 1000000000000000000/1000000000000000001)

    Critical circuit: 1,000,000,000,000,000,000 minutes over 1,000,000,000,000,000,001 repetitions
    Line  Kind      From  To             Minutes                 Back
       1  aircraft  A     B   999999999999999999                    0
       2  aircraft  B     A                    1  1000000000000000001

    Timetable: each flight leaves at this time, and again every period
    Flight  Minute              Time
    A                        0                  0:00
    B       999999999999999999  16666666666666666:39

    Slack: the minutes that each connection has to spare
    Line  Kind      From  To             Minutes                 Back  Slack
       1  aircraft  A     B   999999999999999999                    0  0
       2  aircraft  B     A                    1  1000000000000000001  0

    """
  with_tool(() => {
    expect run_command("--add-aircraft 2 --no-what-if", input: input) == CommandResult { stdout }
  })
}

test "a total that's too large, or an invisible character, is refused at its line" with scenarios {
  with_tool(() => {
    expect run_command("", input: "crew A B 1000000000000000000 1\ncrew B A 1 1\n")
      == refusal("line 2: the MINUTES or BACK column adds up to more than 10^18")
    expect run_command(
      "",
      input: "aircraft AI101 AI102 170 0\naircraft AI102 AI101\u{200b} 175 1\n",
    ) == refusal("line 2: a flight's name has a control character or an invisible one")
  })
}

test "an aircraft can't be added to a crew's line, even one that's dropped" with scenarios {
  with_tool(() => {
    expect run_command("--drop 2 --add-aircraft 2", input: "aircraft A B 170 0\ncrew B A 175 1\n")
      == refusal("line 2 isn't an aircraft connection")
  })
}
