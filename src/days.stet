// A day's flying: the repetitions of a timetable that fit between two times on the clock.
import ./network { Count, Dependency, Flight }
import ./timetable { Timetable }

pub const minutes_per_day = 1440

// Minutes from midnight.
pub type ClockTime = Int where 0 <= it < minutes_per_day

// A day can list millions of times, so each is only formatted once.
const clock_texts: List<Text> =
  List.filled_by(minutes_per_day, time => "{(time / 60).zero_pad(2)}:{(time % 60).zero_pad(2)}")

pub fn as_clock(time: ClockTime) -> Str { clock_texts[time] }

fn parse_clock(text: Str) -> ClockTime? {
  (hh, some(mm)) = text.cut(':') else return none
  if hh.size != 2 or mm.size != 2 { return none }
  (hour, minute) = (try hh.parse_digits(10), try mm.parse_digits(10))
  if hour < 24 and minute < 60 { hour * 60 + minute } else { none }
}

pub data Hours { start: ClockTime, end: ClockTime } where start < end

pub Hours is Shown {
  fn text(self) -> Text { "{as_clock(@start)}-{as_clock(@end)}" }
}

pub Hours is FromText {
  misfit = "must be HH:MM-HH:MM, from 00:00 to 23:59, and end later than it starts"

  fn read(text: Str) -> Hours? {
    (first, some(second)) = text.cut('-') else return none
    (start, end) = (try parse_clock(first), try parse_clock(second))
    if start < end { Hours { start, end } } else { none }
  }
}

pub data Day { hours: Hours, repetitions: Size }

// This many whole repetitions leave by the end, and take no more than 24 hours.
pub spec fn Hours.can_hold(self, timetable: Timetable, repetitions: Int) -> Bool {
  repetitions * timetable.period <= minutes_per_day and every time in timetable.departures {
    @start + time + (repetitions - 1) * timetable.period <= @end
  }
}

// It has as many repetitions as its hours can hold.
pub spec fn Day.is_right_for(self, timetable: Timetable) -> Bool {
  timetable.ticks_per_minute == 1
    and timetable.period > 0
    and every time in timetable.departures { time >= 0 }
    and (@repetitions == 0 or @hours.can_hold(timetable, @repetitions))
    and (timetable.departures.is_empty() or every more: Int {
      if more > @repetitions { not @hours.can_hold(timetable, more) }
    })
}

pub fn fit(timetable: Timetable, hours: Hours) -> Day {
  proved require timetable.ticks_per_minute == 1, timetable.period > 0
  proved require every time in timetable.departures { time >= 0 }

  claim never panics
  claim result.hours == hours and result.is_right_for(timetable)

  last_departure = timetable.departures.max() else 0
  spare = hours.end - hours.start - last_departure
  by_the_end = if spare < 0 { 0 } else { Int(spare) / timetable.period + 1 }
  Day { hours, repetitions: min(by_the_end, minutes_per_day / timetable.period) }
}

pub fn Day.departures(self, timetable: Timetable, flight: Flight) -> List<ClockTime> {
  proved require @is_right_for(timetable), flight < timetable.departures.size

  claim never panics
  claim result.size == @repetitions
  claim every repetition, time in result {
    time == @hours.start + timetable.departure(flight, repetition) and time <= @hours.end
  }

  List.filled_by(@repetitions, repetition => {
    ClockTime(@hours.start + Int(timetable.departures[flight]) + repetition * timetable.period)
  })
}

// Take any two of the listed departures, on the same day or some nights apart. If the second is
// BACK repetitions after the first, counting on through the nights, it waits long enough.
pub proof fn days_can_follow_each_other(
  day: Day,
  timetable: Timetable,
  dependency: Dependency,
  first: Size,
  nights: Count,
  second: Size,
) {
  require day.is_right_for(timetable), timetable.satisfies(dependency)
  require first < day.repetitions, second < day.repetitions
  require nights * day.repetitions + second - first == dependency.back

  claim nights * minutes_per_day + day.departures(timetable, dependency.to)[second]
    >= day.departures(timetable, dependency.from)[first] + dependency.minutes

  // A day's repetitions take at most 24 hours, so a night can only lengthen a wait.
  mul_monotonic(day.repetitions * timetable.period, minutes_per_day, nights)
}
