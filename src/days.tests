import ./grids
import ./model
import ./samples { FineGrid, Links, workable_network_of }

test "hours read back as they're written" (hours: Hours) { expect Hours.read("{hours}") == hours }

test "of all pairs of digits, just the times on a clock are read" {
  for hour in 0..100 {
    for minute in 0..100 {
      expected = if hour <= 23 and minute <= 59 { 60 * hour + minute } else { none }
      expect parse_clock("{hour.zero_pad(2)}:{minute.zero_pad(2)}") == expected
    }
  }
}

fn repetitions_in(hours: Str, period: Int, last_departure: i128) -> Int {
  timetable = Timetable { ticks_per_minute: 1, period, departures: [0, last_departure, 0] }
  fit(timetable, Hours.read(hours) else panic("those aren't hours")).repetitions
}

test "a departure may be at the end, but not after it" {
  expect repetitions_in("06:00-09:30", period: 60, last_departure: 90) == 3
  expect repetitions_in("06:00-09:29", period: 60, last_departure: 90) == 2
  expect repetitions_in("06:00-07:30", period: 60, last_departure: 90) == 1
  expect repetitions_in("06:00-07:29", period: 60, last_departure: 90) == 0
  expect repetitions_in("00:00-23:59", period: 60, last_departure: 1_000_000_000_000_000_000) == 0
}

test "the repetitions may take 24 hours, but no more" {
  expect repetitions_in("00:00-23:59", period: 1, last_departure: 0) == 1440
  expect repetitions_in("00:00-23:59", period: 480, last_departure: 0) == 3
  expect repetitions_in("00:00-23:59", period: 481, last_departure: 0) == 2
  expect repetitions_in("06:00-06:01", period: 1440, last_departure: 0) == 1
  expect repetitions_in("00:00-23:59", period: 1441, last_departure: 0) == 0
}

type Stretch = Int where 0 <= it <= 100

test "flown day after day, no flight leaves too soon" (
  sample: Links,
  grid: FineGrid,
  extra_steps: Stretch,
  hours: Hours,
) {
  network = workable_network_of(sample)
  period = (model.shortest_on_grid(network, grid) else grid) + extra_steps * grid
  timetable = try grids.timetable_at(network, grid, period)
  day = fit(timetable, hours)
  flown = List.filled_by(network.flights.size, flight => {
    [0, 1, 2, 3].flat_map(date => day.departures(timetable, flight).map(time => 1440 * date + time))
  })

  for d in network.dependencies {
    for i in d.back..flown[d.to].size {
      expect flown[d.to][i] >= flown[d.from][i - d.back] + d.minutes
    }
  }
}
