// The lists that several tests of the command use, each with the text that its reports share. That
// text is written out by hand, so that a slip in src/report.stet can't change it too.

// Delhi's shuttle with two aircraft, their crews, and passengers for Goa. Each test has it in the
// file crewed.txt.
pub const crewed_shuttle = """
  aircraft   DEL-BOM BOM-DEL 170 0
  aircraft   BOM-DEL DEL-BOM 175 2
  crew       DEL-BOM BOM-DEL 160 0
  crew       BOM-DEL DEL-BOM 200 3
  passengers DEL-BOM BOM-GOI 190 1
  """

pub const crewed_report = """
  Shortest period: 172 1/2 minutes (2:52 1/2)

  Critical circuit: 345 minutes over 2 repetitions
  Line  Kind      From     To       Minutes  Back
     1  aircraft  DEL-BOM  BOM-DEL      170     0
     2  aircraft  BOM-DEL  DEL-BOM      175     2

  Timetable: each flight leaves at this time, and again every period
  Flight   Minute   Time
  DEL-BOM    0      0:00
  BOM-GOI   17 1/2  0:17 1/2
  BOM-DEL  170      2:50

  Slack: the minutes that each connection has to spare
  Line  Kind        From     To       Minutes  Back  Slack
     1  aircraft    DEL-BOM  BOM-DEL      170     0    0
     2  aircraft    BOM-DEL  DEL-BOM      175     2    0
     3  crew        DEL-BOM  BOM-DEL      160     0   10
     4  crew        BOM-DEL  DEL-BOM      200     3  147 1/2
     5  passengers  DEL-BOM  BOM-GOI      190     1    0

  What if: the shortest period, in minutes, after one change
  Line  Kind      From     To       Minutes  Back  Add aircraft  Drop
     1  aircraft  DEL-BOM  BOM-DEL      170     0  167 1/2       167 1/2
     2  aircraft  BOM-DEL  DEL-BOM      175     2  123 1/3       123 1/3
  A change to any other line leaves the period as it is.

  """

// Just three aircraft that fly there and back.
pub const bare_rotation = "aircraft DEL-BOM BOM-DEL 170 0\naircraft BOM-DEL DEL-BOM 175 3"

pub const bare_opening = """
  Shortest period: 115 minutes (1:55)

  Critical circuit: 345 minutes over 3 repetitions
  Line  Kind      From     To       Minutes  Back
     1  aircraft  DEL-BOM  BOM-DEL      170     0
     2  aircraft  BOM-DEL  DEL-BOM      175     3
  """

pub const bare_what_if = """
  What if: the shortest period, in minutes, after one change
  Line  Kind      From     To       Minutes  Back  Add aircraft  Drop
     1  aircraft  DEL-BOM  BOM-DEL      170     0  86 1/4        any
     2  aircraft  BOM-DEL  DEL-BOM      175     3  86 1/4        any
  A change to any other line leaves the period as it is.
  """

// Delhi's rotation sets the exact period, but Goa's sets the one on a 5-minute grid.
pub const goa_and_delhi = """
  aircraft BOM-GOI GOI-BLR 101 0
  aircraft GOI-BLR BLR-BOM 101 0
  aircraft BLR-BOM BOM-GOI 131 2
  aircraft DEL-BOM BOM-DEL 170 0
  aircraft BOM-DEL DEL-BOM 170 2
  passengers DEL-BOM BOM-GOI 182 1
  """

pub const goa_opening = """
  Shortest period: 170 minutes (2:50)

  Critical circuit: 340 minutes over 2 repetitions
  Line  Kind      From     To       Minutes  Back
     4  aircraft  DEL-BOM  BOM-DEL      170     0
     5  aircraft  BOM-DEL  DEL-BOM      170     2
  """

pub const goa_on_grid_5 = """
  Shortest period on a 5-minute grid: 175 minutes (2:55)

  Critical circuit on the grid: 345 minutes over 2 repetitions
  Line  Kind      From     To       Minutes  Back  Rounded
     1  aircraft  BOM-GOI  GOI-BLR      101     0  105
     2  aircraft  GOI-BLR  BLR-BOM      101     0  105
     3  aircraft  BLR-BOM  BOM-GOI      131     2  135
  """

pub const goa_what_if_on_grid_5 = """
  What if: the shortest period on the grid, in minutes, after one change
  Line  Kind      From     To       Minutes  Back  Add aircraft  Drop
     1  aircraft  BOM-GOI  GOI-BLR      101     0  170           170
     2  aircraft  GOI-BLR  BLR-BOM      101     0  170           170
     3  aircraft  BLR-BOM  BOM-GOI      131     2  170           170
  A change to any other line leaves the period as it is.
  """

// The same as examples/shuttles.txt.
pub const readme_example = """
  # Two shuttles that meet in Mumbai. Times run from one departure to the next.
  # KIND     FROM     TO       MINUTES  BACK
  aircraft   DEL-BOM  BOM-DEL  170      0
  aircraft   BOM-DEL  DEL-BOM  175      3     # three aircraft fly the Delhi shuttle
  aircraft   BOM-BLR  BLR-BOM  140      0
  aircraft   BLR-BOM  BOM-BLR  145      2     # and two fly the Bengaluru one
  crew       BOM-DEL  DEL-BOM  205      3
  passengers DEL-BOM  BOM-BLR  190      1
  passengers BLR-BOM  BOM-DEL  160      1
  """

pub const readme_opening = """
  Shortest period: 142 1/2 minutes (2:22 1/2)

  Critical circuit: 285 minutes over 2 repetitions
  Line  Kind      From     To       Minutes  Back
     5  aircraft  BOM-BLR  BLR-BOM      140     0
     6  aircraft  BLR-BOM  BOM-BLR      145     2
  """

pub const readme_on_grid_5 = """
  Shortest period on a 5-minute grid: 145 minutes (2:25)

  Critical circuit on the grid: 285 minutes over 2 repetitions
  Line  Kind      From     To       Minutes  Back  Rounded
     5  aircraft  BOM-BLR  BLR-BOM      140     0  140
     6  aircraft  BLR-BOM  BOM-BLR      145     2  145
  """

pub const readme_what_if_on_grid_5 = """
  What if: the shortest period on the grid, in minutes, after one change
  Line  Kind      From     To       Minutes  Back  Add aircraft  Drop
     5  aircraft  BOM-BLR  BLR-BOM      140     0  125           125
     6  aircraft  BLR-BOM  BOM-BLR      145     2  140           140
  A change to any other line leaves the period as it is.
  """

// For any list with no circuit.
pub const any_period_opening = """
  No circuit limits the period, so the timetable works at any period.
  The slack shown is the least that each connection can have.
  """
