// The lists that several tests of the command use, each with the text that its reports share. That
// text is written out by hand, so that a slip in src/report.stet can't change it too.

// Delhi's shuttle with two aircraft, their crews, and passengers for Goa. Each test has it in the
// file crewed.txt.
pub const crewed_shuttle = """
  aircraft   DEL-BOM BOM-DEL 170 0
  aircraft   BOM-DEL DEL-BOM 175 2
  crew       DEL-BOM BOM-DEL 160 0
  crew       BOM-DEL DEL-BOM 200 3
  passengers DEL-BOM BOM-GOI 190 1
  """

pub const crewed_report = """
  Shortest period: 172 1/2 minutes (2:52 1/2)

  Critical circuit: 345 minutes over 2 repetitions
  Line  Kind      From     To       Minutes  Back
     1  aircraft  DEL-BOM  BOM-DEL      170     0
     2  aircraft  BOM-DEL  DEL-BOM      175     2

  Timetable: each flight leaves at this time, and again every period
  Flight   Minute   Time
  DEL-BOM    0      0:00
  BOM-GOI   17 1/2  0:17 1/2
  BOM-DEL  170      2:50

  Slack: the minutes that each connection has to spare
  Line  Kind        From     To       Minutes  Back  Slack
     1  aircraft    DEL-BOM  BOM-DEL      170     0    0
     2  aircraft    BOM-DEL  DEL-BOM      175     2    0
     3  crew        DEL-BOM  BOM-DEL      160     0   10
     4  crew        BOM-DEL  DEL-BOM      200     3  147 1/2
     5  passengers  DEL-BOM  BOM-GOI      190     1    0

  What if: the shortest period, in minutes, after one change
  Line  Kind      From     To       Minutes  Back  Add aircraft  Drop
     1  aircraft  DEL-BOM  BOM-DEL      170     0  167 1/2       167 1/2
     2  aircraft  BOM-DEL  DEL-BOM      175     2  123 1/3       123 1/3
  A change to any other line leaves the period as it is.

  """

// Just three aircraft that fly there and back.
pub const bare_rotation = "aircraft DEL-BOM BOM-DEL 170 0\naircraft BOM-DEL DEL-BOM 175 3"

// Delhi's rotation sets the exact period, but Goa's sets the one on a 5-minute grid.
pub const goa_and_delhi = """
  aircraft BOM-GOI GOI-BLR 101 0
  aircraft GOI-BLR BLR-BOM 101 0
  aircraft BLR-BOM BOM-GOI 131 2
  aircraft DEL-BOM BOM-DEL 170 0
  aircraft BOM-DEL DEL-BOM 170 2
  passengers DEL-BOM BOM-GOI 182 1
  """

// The same as examples/shuttles.txt.
pub const readme_example = """
  # Two shuttles that meet in Mumbai. Times run from one departure to the next.
  # KIND     FROM     TO       MINUTES  BACK
  aircraft   DEL-BOM  BOM-DEL  170      0
  aircraft   BOM-DEL  DEL-BOM  175      3     # three aircraft fly the Delhi shuttle
  aircraft   BOM-BLR  BLR-BOM  140      0
  aircraft   BLR-BOM  BOM-BLR  145      2     # and two fly the Bengaluru one
  crew       BOM-DEL  DEL-BOM  205      3
  passengers DEL-BOM  BOM-BLR  190      1
  passengers BLR-BOM  BOM-DEL  160      1
  """
