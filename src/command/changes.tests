// Tests of the command with --add-aircraft and --drop, and of the what-if table.
import server/scenarios { CommandResult, run_command }
import ../main { refusal, with_tool }
import ./lists { crewed_report, crewed_shuttle }

// The report on crewed.txt with these options, without the preface that lists them.
fn report_after(options: Str) -> Text {
  finished = run_command("crewed.txt {options}")
  expect finished.exit_code == 0 and finished.stderr == ""
  finished.stdout.cut_text("\n\n").1 else panic("there's no preface")
}

// ---- The changed network ----

test "requested changes give the report for the edited list" with scenarios {
  preface = """
    As listed, the shortest period is 172 1/2 minutes (2:52 1/2). In this report:
    - line 2 has one more aircraft
    - line 2 has one more aircraft
    - line 3 is dropped
    """
  edited = crewed_shuttle.replace("175 2", "175 4").replace("crew       DEL-BOM", "#")
  with_tool(() => {
    stdout = "{preface}\n\n{run_command("", input: edited).stdout}"
    expect stdout.contains("Shortest period: 123 1/3 minutes")
    expect run_command("crewed.txt --add-aircraft 2 --drop 3 --add-aircraft 2")
      == CommandResult { stdout }
  })
}

test "an added aircraft may take the BACK column past 10^18" with scenarios {
  input = "aircraft A B 999999999999999999 0\naircraft B A 1 1000000000000000000\n"
  stdout = """
    As listed, the shortest period is 1 minute (0:01). In this report:
    - line 2 has one more aircraft

    Shortest period: 0 1000000000000000000/1000000000000000001 minutes (0:00 1000000000000000000/1000000000000000001)

    Critical circuit: 1,000,000,000,000,000,000 minutes over 1,000,000,000,000,000,001 repetitions
    Line  Kind      From  To             Minutes                 Back
       1  aircraft  A     B   999999999999999999                    0
       2  aircraft  B     A                    1  1000000000000000001

    Timetable: each flight leaves at this time, and again every period
    Flight  Minute              Time
    A                        0                  0:00
    B       999999999999999999  16666666666666666:39

    Slack: the minutes that each connection has to spare
    Line  Kind      From  To             Minutes                 Back  Slack
       1  aircraft  A     B   999999999999999999                    0  0
       2  aircraft  B     A                    1  1000000000000000001  0

    """
  with_tool(() => {
    expect run_command("--add-aircraft 2 --no-what-if", input: input) == CommandResult { stdout }
  })
}

test "the last connection can be dropped" with scenarios {
  with_tool(() => {
    expect run_command("--drop 1", input: "crew a a 9 1").stdout.contains("No circuit limits")
  })
}

test "dropping a line twice is the same as once" with scenarios {
  line = each(1..=5)
  with_tool(() => {
    expect report_after("--drop {line} --drop {line}") == report_after("--drop {line}")
    expect report_after("--drop {line}") != crewed_report
  })
}

test "a dropped line stays dropped if an aircraft is added to it" with scenarios {
  with_tool(() => {
    without_first_line = run_command("", input: "#{crewed_shuttle}").stdout
    expect report_after("--drop 1 --add-aircraft 1") == without_first_line
    expect report_after("--add-aircraft 1 --drop 1") == without_first_line
  })
}

test "a flight stays in the timetable after its last connection is dropped" with scenarios {
  timetable = """
    Flight   Minute  Time
    DEL-BOM    0     0:00
    BOM-GOI    0     0:00
    BOM-DEL  170     2:50
    """
  with_tool(() => {
    changed = report_after("--drop 5")
    expect changed.contains(timetable) and changed.count("BOM-GOI") == 1
  })
}

// ---- Impossible networks ----

test "a change can mend an impossible network" with scenarios {
  with_tool(() => {
    mended = run_command("--add-aircraft 1", input: "aircraft a a 1 0")
    expect mended.exit_code == 0
    expect mended.stdout.starts_with("As listed, the network is impossible.")
    expect mended.stdout.contains("Shortest period: 1 minute (0:01)")
  })
}

test "several aircraft on one line can mend an impossible network" with scenarios {
  input = "aircraft DEL-BOM BOM-DEL 170 0\ncrew BOM-DEL DEL-BOM 176 0\n"
  stdout = """
    As listed, the network is impossible. In this report:
    - line 1 has one more aircraft
    - line 1 has one more aircraft
    - line 1 has one more aircraft

    Shortest period: 115 1/3 minutes (1:55 1/3)

    Critical circuit: 346 minutes over 3 repetitions
    Line  Kind      From     To       Minutes  Back
       1  aircraft  DEL-BOM  BOM-DEL      170     3
       2  crew      BOM-DEL  DEL-BOM      176     0

    Timetable: each flight leaves at this time, and again every period
    Flight   Minute  Time
    BOM-DEL    0     0:00
    DEL-BOM  176     2:56

    Slack: the minutes that each connection has to spare
    Line  Kind      From     To       Minutes  Back  Slack
       1  aircraft  DEL-BOM  BOM-DEL      170     3  0
       2  crew      BOM-DEL  DEL-BOM      176     0  0

    What if: the shortest period, in minutes, after one change
    Line  Kind      From     To       Minutes  Back  Add aircraft  Drop
       1  aircraft  DEL-BOM  BOM-DEL      170     3  86 1/2        any
       2  crew      BOM-DEL  DEL-BOM      176     0   -            any
    A change to any other line leaves the period as it is.

    """
  with_tool(() => {
    expect run_command("--add-aircraft 1 --add-aircraft 1 --add-aircraft 1", input: input)
      == CommandResult { stdout }
  })
}

test "a change that leaves a circle still exits with 1" with scenarios {
  with_tool(() => {
    expect run_command("--drop 1", input: "crew a a 1 0\ncrew b b 1 0").exit_code == 1
  })
}

// ---- The what-if table ----

test "the table of single changes marks what doesn't apply, and can be left out" with scenarios {
  with_tool(() => {
    expect run_command("", input: "crew a a 9 1").stdout.contains("9     1  -             any\n")
    expect run_command("crewed.txt --no-what-if").stdout == crewed_report.cut_text("\nWhat if").0
  })
}

// ---- Mistakes ----

test "a change that names the wrong line is refused" with scenarios {
  with_tool(() => {
    expect run_command("crewed.txt --drop 6") == refusal("there's no connection on line 6")
    expect run_command("crewed.txt --add-aircraft 0") == refusal("there's no connection on line 0")
    expect run_command("crewed.txt --add-aircraft 3")
      == refusal("line 3 isn't an aircraft connection")
    expect run_command("crewed.txt --drop 3 --add-aircraft 3")
      == refusal("line 3 isn't an aircraft connection")
    expect run_command("--drop 1", input: "# a comment\n{crewed_shuttle}")
      == refusal("there's no connection on line 1")
  })
}

test "an aircraft can't be added to a crew's line, even one that's dropped" with scenarios {
  with_tool(() => {
    expect run_command("--drop 2 --add-aircraft 2", input: "aircraft A B 170 0\ncrew B A 175 1\n")
      == refusal("line 2 isn't an aircraft connection")
  })
}
