// Writes times exactly, with any fraction of a minute in lowest terms.
import ./ratio { Positive }

// As in "172 1/2".
pub fn as_minutes(ticks: i128, ticks_per_minute: Positive) -> Text {
  require ticks >= 0

  "{ticks / ticks_per_minute}{fraction(ticks, ticks_per_minute)}"
}

// As in "2:52 1/2". The hours don't wrap, since a period needn't divide a day.
pub fn as_hours(ticks: i128, ticks_per_minute: Positive) -> Text {
  require ticks >= 0

  minutes = ticks / ticks_per_minute
  "{minutes / 60}:{Int(minutes % 60).zero_pad(2)}{fraction(ticks, ticks_per_minute)}"
}

fn fraction(ticks: i128, ticks_per_minute: Positive) -> Text {
  remainder = Int(ticks % ticks_per_minute)
  divisor = remainder.gcd(ticks_per_minute)
  if remainder == 0 { "" } else { " {remainder / divisor}/{ticks_per_minute / divisor}" }
}

// Pads a column of times on the left, so that their whole minutes line up.
pub fn lined_up(column: [Text]) -> List<Text> {
  width = column.map(time => time.find_or_end(' ')).max() else 0
  column.map(time => " ".repeat(width - time.find_or_end(' ')) + time)
}

expect as_minutes(345, 2) == "172 1/2"
expect as_minutes(340, 2) == "170"
expect as_minutes(4, 6) == "0 2/3"
expect as_hours(345, 2) == "2:52 1/2"
expect as_hours(1505, 1) == "25:05"
expect lined_up(["0", "172 1/2", "10"]) == ["  0", "172 1/2", " 10"]

test "a time reads back as exactly the ticks that it came from" (ticks: u32, per_minute: u8) {
  scale = Int(per_minute) + 1
  text = as_minutes(ticks, scale).replace("/", " ")
  match text.words().filter_map(word => word.to_int()) {
    [whole] => { expect whole * scale == ticks }
    [whole, above, below] => { expect (whole * below + above) * scale == ticks * below }
    else => panic("unexpected form")
  }
}
