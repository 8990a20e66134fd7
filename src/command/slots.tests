// Tests of the command with --slot.
import server/scenarios { CommandResult, run_command }
import ../main { expect_refused, refusal, with_tool }
import ../model
import ../samples {
  FewMinutes, FineGrid, Links, SlotSteps, lines_for, slots_of, workable_network_of,
}
import ./lists {
  any_period_opening, bare_opening, bare_rotation, bare_what_if, readme_example, readme_on_grid_5,
  readme_opening, readme_what_if_on_grid_5,
}

// ---- Slots that are kept ----

test "a slot moves its flight in the timetable, the slack and the day" with scenarios {
  stdout = """
    {readme_opening}

    {readme_on_grid_5}

    Chosen period: 150 minutes (2:30)

    Timetable: each flight leaves at this time, and again every period
    Flight   Minute  Time
    DEL-BOM    0     0:00
    BOM-BLR   60     1:00
    BLR-BOM  200     3:20
    BOM-DEL  210     3:30

    Slack: the minutes that each connection has to spare
    Line  Kind        From     To       Minutes  Back  Slack
       3  aircraft    DEL-BOM  BOM-DEL      170     0  40
       4  aircraft    BOM-DEL  DEL-BOM      175     3  65
       5  aircraft    BOM-BLR  BLR-BOM      140     0   0
       6  aircraft    BLR-BOM  BOM-BLR      145     2  15
       7  crew        BOM-DEL  DEL-BOM      205     3  35
       8  passengers  DEL-BOM  BOM-BLR      190     1  20
       9  passengers  BLR-BOM  BOM-DEL      160     1   0

    Day: 6 repetitions from 06:00 to 22:00
    Flight   Departures
    DEL-BOM  06:00 08:30 11:00 13:30 16:00 18:30
    BOM-BLR  07:00 09:30 12:00 14:30 17:00 19:30
    BLR-BOM  09:20 11:50 14:20 16:50 19:20 21:50
    BOM-DEL  09:30 12:00 14:30 17:00 19:30 22:00

    {readme_what_if_on_grid_5}

    """
  options = "--grid 5 --period 150 --slot BOM-BLR=60 --day 06:00-22:00"
  with_tool(() => {
    expect run_command(options, input: readme_example) == CommandResult { stdout }
  })
}

test "a slot may be spelled another way, and leave no flight at minute 0" with scenarios {
  stdout = """
    {bare_opening}

    Chosen period: 120 minutes (2:00)

    Timetable: each flight leaves at this time, and again every period
    Flight   Minute  Time
    DEL-BOM   48     0:48
    BOM-DEL  233     3:53

    Slack: the minutes that each connection has to spare
    Line  Kind      From     To       Minutes  Back  Slack
       1  aircraft  DEL-BOM  BOM-DEL      170     0  15
       2  aircraft  BOM-DEL  DEL-BOM      175     3   0

    {bare_what_if}

    """
  options = "--period 120 --slot bom\u{2013}del=233"
  with_tool(() => {
    expect run_command(options, input: bare_rotation) == CommandResult { stdout }
  })
}

test "slots come in any order, and mix with an added aircraft" with scenarios {
  input = """
    aircraft BOM-GOI GOI-BLR 101 0
    aircraft GOI-BLR BLR-BOM 101 0
    aircraft BLR-BOM BOM-GOI 131 2
    passengers GOI-BLR BLR-MAA 122 0
    """
  stdout = """
    As listed, the shortest period on the grid is 175 minutes (2:55). In this report:
    - line 3 has one more aircraft

    Shortest period: 111 minutes (1:51)

    Critical circuit: 333 minutes over 3 repetitions
    Line  Kind      From     To       Minutes  Back
       1  aircraft  BOM-GOI  GOI-BLR      101     0
       2  aircraft  GOI-BLR  BLR-BOM      101     0
       3  aircraft  BLR-BOM  BOM-GOI      131     3

    Shortest period on a 5-minute grid: 115 minutes (1:55)

    Critical circuit on the grid: 345 minutes over 3 repetitions
    Line  Kind      From     To       Minutes  Back  Rounded
       1  aircraft  BOM-GOI  GOI-BLR      101     0  105
       2  aircraft  GOI-BLR  BLR-BOM      101     0  105
       3  aircraft  BLR-BOM  BOM-GOI      131     3  135

    Timetable: each flight leaves at this time, and again every period
    Flight   Minute  Time
    BOM-GOI   20     0:20
    GOI-BLR  125     2:05
    BLR-BOM  230     3:50
    BLR-MAA  300     5:00

    Slack: the minutes that each connection has to spare
    Line  Kind        From     To       Minutes  Back  Slack
       1  aircraft    BOM-GOI  GOI-BLR      101     0   4
       2  aircraft    GOI-BLR  BLR-BOM      101     0   4
       3  aircraft    BLR-BOM  BOM-GOI      131     3   4
       4  passengers  GOI-BLR  BLR-MAA      122     0  53

    """
  options = "--grid 5 --add-aircraft 3 --slot BLR-MAA=300 --slot BOM-GOI=20 --no-what-if"
  with_tool(() => {
    expect run_command(options, input: input) == CommandResult { stdout }
  })
}

test "a flight with no connections, and an = in its name, may have a slot" with scenarios {
  input = """
    declare AI101 AI102 AI=103
    passengers AI101 AI102 163 1
    """
  stdout = """
    {any_period_opening}

    Timetable: each flight leaves at this time, and again every period
    Flight  Minute  Time
    AI101       0     0:00
    AI102     170     2:50
    AI=103  10080   168:00

    Slack: the minutes that each connection has to spare
    Line  Kind        From   To     Minutes  Back  Slack
       2  passengers  AI101  AI102      163     1  7

    """
  options = "--grid 10 --slot AI=103=10080 --slot AI101=0"
  with_tool(() => {
    expect run_command(options, input: input) == CommandResult { stdout }
  })
}

test "a flight may have a slot after its last connection is dropped, or start with a dash"
    with scenarios {
  with_tool(() => {
    expect run_command("--period 60 --drop 1 --slot=-b=5", input: "crew a -b 90 0").stdout
      .contains("\n-b      5       0:05\n")
  })
}

test "a slot can leave a day with no repetition" with scenarios {
  stdout = """
    {bare_opening}

    Chosen period: 120 minutes (2:00)

    Timetable: each flight leaves at this time, and again every period
    Flight   Minute  Time
    DEL-BOM   11     0:11
    BOM-DEL  181     3:01

    Slack: the minutes that each connection has to spare
    Line  Kind      From     To       Minutes  Back  Slack
       1  aircraft  DEL-BOM  BOM-DEL      170     0   0
       2  aircraft  BOM-DEL  DEL-BOM      175     3  15

    Day: no repetition fits from 06:00 to 09:00.

    {bare_what_if}

    """
  options = "--period 120 --slot DEL-BOM=11 --day 06:00-09:00"
  with_tool(() => {
    expect run_command(options, input: bare_rotation) == CommandResult { exit_code: 4, stdout }
  })
}

// ---- Slots that are missed, and the advice that follows ----

test "a slot that comes before its flight is ready gets no timetable, and exits with 4"
    with scenarios {
  stdout = """
    {bare_opening}

    Chosen period: 120 minutes (2:00)

    Slots can't be kept: these flights aren't ready in time
    Flight   Slot  Earliest
    BOM-DEL   169       170
    No period can keep them all.

    {bare_what_if}

    """
  with_tool(() => {
    expect run_command("--period 120 --day 06:00-22:00 --slot BOM-DEL=169", input: bare_rotation)
      == CommandResult { exit_code: 4, stdout }
    expect run_command("--period 120 --slot BOM-DEL=170", input: bare_rotation)
      == run_command("--period 120", input: bare_rotation)
  })
}

test "one slot can rule out another, and the period isn't lengthened to fit them" with scenarios {
  both = each("--slot DEL-BOM=0 --slot BOM-DEL=185", "--slot BOM-DEL=185 --slot DEL-BOM=0")
  ending = """
    Flight   Slot  Earliest
    DEL-BOM     0        15
    A longer period would keep them. Choose one with --period.

    """
  with_tool(() => {
    shortest = run_command("--grid 5 --no-what-if {both}", input: bare_rotation)
    expect shortest.exit_code == 4 and not shortest.stdout.contains("Timetable")
    expect shortest.stdout.ends_with(ending)
    expect run_command("--grid 5 --period 120 {both}", input: bare_rotation).exit_code == 0
  })
}

test "missed slots that a longer period would keep say so" with scenarios {
  stdout = """
    {readme_opening}

    {readme_on_grid_5}

    Slots can't be kept: these flights aren't ready in time
    Flight   Slot  Earliest
    BOM-DEL   180       200
    A longer period would keep them. Choose one with --period.

    {readme_what_if_on_grid_5}

    """
  options = "--grid 5 --slot BOM-DEL=180"
  with_tool(() => {
    expect run_command(options, input: readme_example) == CommandResult { exit_code: 4, stdout }
    expect run_command("{options} --period 155", input: readme_example).exit_code == 0
  })
}

test "no period keeps the slots if one is out of reach, though another isn't" with scenarios {
  input = "{bare_rotation}\npassengers DEL-BOM BOM-BLR 190 1"
  stdout = """
    {bare_opening}

    Chosen period: 120 minutes (2:00)

    Slots can't be kept: these flights aren't ready in time
    Flight   Slot  Earliest
    BOM-BLR    60       100
    BOM-DEL   199       200
    No period can keep them all.

    """
  slots = "--slot DEL-BOM=30 --slot BOM-DEL=199 --slot BOM-BLR=60"
  with_tool(() => {
    expect run_command("--period 120 {slots} --day 06:00-22:00 --no-what-if", input: input)
      == CommandResult { exit_code: 4, stdout }
  })
}

test "with no circuit and no chosen period, a slot has to suit any period" with scenarios {
  (options, input) = ("--grid 10 --slot b=60", "crew a b 163 1")
  stdout = """
    No circuit limits the period.

    Slots can't be kept: these flights aren't ready in time
    Flight  Slot  Earliest
    b         60       170
    That's for a timetable that works at any period. Choosing one with --period may help.

    """
  with_tool(() => {
    expect run_command(options, input: input) == CommandResult { exit_code: 4, stdout }
    expect run_command("{options} --period 110", input: input).exit_code == 0
    expect run_command("{options} --day 06:00-22:00", input: input)
      == refusal("--day needs --period, since no circuit limits the period")
  })
}

test "the grid alone can put a slot out of reach of any period" with scenarios {
  input = "crew A B 101 0\ncrew B C 101 0"
  stdout = """
    No circuit limits the period.

    Slots can't be kept: these flights aren't ready in time
    Flight  Slot  Earliest
    C        205       210
    No period can keep them all.

    """
  with_tool(() => {
    expect run_command("--grid 5 --slot C=205", input: input)
      == CommandResult { exit_code: 4, stdout }
    expect run_command("--period 5 --slot C=205", input: input).exit_code == 0
  })
}

test "an added aircraft can bring a slot within reach of a period" with scenarios {
  (options, input) = ("--grid 5 --slot B=0", "aircraft A B 60 0")
  stdout = """
    As listed, no circuit limits the period. In this report:
    - line 1 has one more aircraft

    No circuit limits the period.

    Slots can't be kept: these flights aren't ready in time
    Flight  Slot  Earliest
    B          0        60
    That's for a timetable that works at any period. Choosing one with --period may help.

    """
  with_tool(() => {
    expect run_command(options, input: input).stdout.ends_with("60\nNo period can keep them all.\n")
    expect run_command("{options} --add-aircraft 1", input: input)
      == CommandResult { exit_code: 4, stdout }
  })
}

test "a longer period is advised even if it wouldn't fit the day, or is over the limit"
    with scenarios {
  huge = 1_000_000_000_000_000_000
  options = "--period {huge} --day 06:00-22:00 --slot a=1 --slot b=0"
  with_tool(() => {
    expect run_command(options, input: "crew a b {huge} 1").stdout
      .ends_with("1\nA longer period would keep them. Choose one with --period.\n")
  })
}

test "no period is said to keep the slots exactly when the model finds none" (
  links: Links,
  grid: FineGrid,
  given: SlotSteps,
  extra_steps: FewMinutes?,
) with scenarios {
  (network, slots) = (workable_network_of(links), slots_of(given, grid))
  if links.is_empty() { return }

  shortest = model.shortest_on_grid(network, grid)
  chosen = extra_steps.map(steps => (shortest else grid) + steps * grid)
  var options = slots.map((flight, minute) => "--slot {network.flights[flight]}={minute}")
  if chosen is some(period) { options.push("--period {period}") }
  if grid > 1 or chosen is none { options.push("--grid {grid}") }

  period = chosen else shortest else 0
  advice = if not model.some_period_keeps(network, grid, slots) {
    "No period can keep them all."
  } else if period == 0 {
    "That's for a timetable that works at any period. Choosing one with --period may help."
  } else {
    "A longer period would keep them. Choose one with --period."
  }

  input = "{lines_for(network).join("\n")}\ndeclare {network.flights.join(" ")}"
  with_tool(() => {
    finished = run_command("--no-what-if {options.join(" ")}", input: input)
    is_missed = not model.keeps(network, grid, period, slots)
    expect finished.exit_code == if is_missed { 4 } else { 0 }
    expect (finished.stdout.lines().last() == advice) == is_missed
  })
}

test "slots leave an impossible network and a short period as they're reported" with scenarios {
  input = each(bare_rotation, "crew BOM-DEL BOM-DEL 5 0")
  with_tool(() => {
    expect run_command("--period 100 --slot BOM-DEL=0", input: input)
      == run_command("--period 100", input: input)
  })
}

// ---- Mistakes ----

test "a mistake in a slot is refused by name, even if the network is impossible" with scenarios {
  input = each(bare_rotation, "crew DEL-BOM DEL-BOM 5 0")
  bad_value = "--slot must be FLIGHT=MINUTE, with a whole number from 0 to 10080 (see --help)"
  (options, message) = each(
    ("--grid 5 --slot DEL-BMO=60", "--slot names DEL-BMO, which isn't in the list"),
    ("--grid 15 --slot DEL-BOM=50", "--slot must be at a multiple of --grid"),
    ("--slot DEL-BOM=60", "--slot needs --grid or --period"),
    ("--slot DEL-BOM=60 --day 06:00-22:00", "--slot needs --grid or --period"),
    ("--period 1 --slot DEL-BOM=60 --slot del-bom=60", "--slot is given twice for DEL-BOM"),
    ("--period 120 --slot DEL-BOM=10081", bad_value),
    ("--period 120 --slot DEL-BOM", bad_value),
  )
  with_tool(() => {
    expect run_command(options, input: input) == refusal(message)
  })
}

test "a second slot for a flight is refused by its declared spelling" with scenarios {
  input = "declare Del-Bom BOM-DEL\n{bare_rotation}"
  with_tool(() => {
    expect run_command("--period 120 --slot DEL-BOM=10 --slot del\u{2013}bom=10", input: input)
      == refusal("--slot is given twice for Del-Bom")
  })
}

test "a slot with its value forgotten is refused by name" with scenarios {
  options = each("--grid 5 --slot", "--grid 5 --slot --no-what-if", "--slot --grid 5")
  with_tool(() => expect_refused(options, naming: "--slot"))
}
