// A repeating timetable, and what it means for one to work.
import ./network { Count, Dependency, Flight, names_known_flights }
import ./ratio { Positive, Ratio }
import ./slots { Slots, start_of }

// Times are counted in ticks, which are small enough to make every time a whole number.
pub data Timetable {
  ticks_per_minute: Positive,
  period: Count,
  departures: List<i128>,  // When each flight leaves in repetition 0.
}

// The period in minutes.
pub fn Timetable.ratio(self) -> Ratio { Ratio { minutes: @period, repetitions: @ticks_per_minute } }

// Its times are whole minutes, and this is its period.
pub spec fn Timetable.repeats_every(self, minutes: Int) -> Bool {
  @ticks_per_minute == 1 and @period == minutes
}

pub spec fn Timetable.departure(self, flight: Flight, repetition: Int) -> Int {
  (@departures.get(flight) else 0) + repetition * @period
}

// The earliest that a dependency lets its flight leave, in this repetition.
pub spec fn Timetable.ready(self, dependency: Dependency, repetition: Int) -> Int {
  @departure(dependency.from, repetition - dependency.back) + dependency.minutes * @ticks_per_minute
}

pub spec fn Timetable.satisfies(self, dependency: Dependency) -> Bool {
  dependency.from < @departures.size
    and dependency.to < @departures.size
    and every repetition: Int {
      @departure(dependency.to, repetition) >= @ready(dependency, repetition)
    }
}

// No flight leaves before its slot.
pub spec fn Timetable.waits_for(self, slots: Slots) -> Bool {
  every flight, time in @departures { time >= start_of(flight, slots) * @ticks_per_minute }
}

// Each flight that has a slot leaves exactly at it.
pub spec fn Timetable.keeps(self, slots: Slots) -> Bool {
  every flight, minute in slots {
    flight < @departures.size and @departures[flight] == minute * @ticks_per_minute
  }
}

// No product of two Ints is over 2^126, so with such departures a slack fits in an i128.
pub spec fn Timetable.has_room_for_slack(self) -> Bool {
  every time in @departures { 0 <= time <= 1 << 126 }
}

// The ticks that a connection has to spare, which are the same in every repetition.
pub fn Timetable.slack(self, dependency: Dependency) -> i128 {
  require dependency.from < @departures.size, dependency.to < @departures.size

  claim every repetition: Int {
    result == @departure(dependency.to, repetition) - @ready(dependency, repetition)
  }

  claim (result >= 0) == @satisfies(dependency)

  gap = @departures[dependency.to] - @departures[dependency.from]
  needed = i128(dependency.minutes) * @ticks_per_minute - i128(dependency.back) * @period
  gap - needed
}

pub fn Timetable.satisfies_all(self, dependencies: [Dependency]) -> Bool {
  proved require names_known_flights(dependencies, @departures.size), @has_room_for_slack()

  claim never panics
  claim result == every dependency in dependencies { @satisfies(dependency) }

  for dependency in dependencies {
    if @slack(dependency) < 0 { return false }
  }

  true
}

test "a connection's slack counts the repetitions that it reaches back" {
  timetable = Timetable { ticks_per_minute: 2, period: 345, departures: [0, 340] }
  crew = Dependency { line: 1, kind: :crew, from: 1, to: 0, minutes: 200, back: 3 }
  expect timetable.slack(crew) == 295
  expect timetable.satisfies_all([crew, Dependency { ..crew, minutes: 347 }])
  expect not timetable.satisfies_all([crew, Dependency { ..crew, minutes: 348 }])
}
