// A day's flying: the repetitions of a timetable that fit between two times on the clock.
import ./network { Flight }
import ./timetable { Timetable }

pub const minutes_per_day = 1440

// Minutes from midnight.
pub type ClockTime = Int where 0 <= it < minutes_per_day

// A day can list millions of times, so each is only formatted once.
const clock_texts: List<Text> =
  List.filled_by(minutes_per_day, time => "{(time / 60).zero_pad(2)}:{(time % 60).zero_pad(2)}")

pub fn as_clock(time: ClockTime) -> Str { clock_texts[time] }

fn parse_clock(text: Str) -> ClockTime? {
  (hh, some(mm)) = text.cut(':') else return none
  if hh.size != 2 or mm.size != 2 { return none }
  (hour, minute) = (try hh.parse_digits(10), try mm.parse_digits(10))
  if hour < 24 and minute < 60 { hour * 60 + minute } else { none }
}

pub data Hours { start: ClockTime, end: ClockTime } where start < end

pub Hours is Shown {
  fn text(self) -> Text { "{as_clock(@start)}-{as_clock(@end)}" }
}

pub Hours is FromText {
  misfit = "must be HH:MM-HH:MM, from 00:00 to 23:59, and end later than it starts"

  fn read(text: Str) -> Hours? {
    (first, some(second)) = text.cut('-') else return none
    (start, end) = (try parse_clock(first), try parse_clock(second))
    if start < end { Hours { start, end } } else { none }
  }
}

pub data Day { hours: Hours, repetitions: Size }

// Flies as many whole repetitions as end in time, and leave a full period before the next day's.
pub fn fit(timetable: Timetable, hours: Hours) -> Day {
  proved require timetable.ticks_per_minute == 1, timetable.period > 0
  proved require every time in timetable.departures { time >= 0 }

  last_departure = timetable.departures.max() else 0
  spare = hours.end - hours.start - last_departure
  by_the_end = if spare < 0 { 0 } else { Int(spare) / timetable.period + 1 }
  Day { hours, repetitions: min(by_the_end, minutes_per_day / timetable.period) }
}

pub fn Day.departures(self, timetable: Timetable, flight: Flight) -> List<ClockTime> {
  List.filled_by(@repetitions, repetition => {
    ClockTime(@hours.start + Int(timetable.departures[flight]) + repetition * timetable.period)
  })
}
