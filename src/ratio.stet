// A number of minutes for each repetition, as an exact fraction.
import ./network { Count }

pub type Positive = Int where it >= 1

pub data Ratio { minutes: Count, repetitions: Positive }

pub fn Ratio.exceeds(self, other: Ratio) -> Bool {
  i128(@minutes) * other.repetitions > i128(other.minutes) * @repetitions
}

// Two ratios are in order if `minutes / repetitions` lies between them.
pub proof fn ordered_through(low: Ratio, minutes: Int, repetitions: Int, high: Ratio) {
  require repetitions > 0
  require low.minutes * repetitions <= minutes * low.repetitions
  require minutes * high.repetitions <= high.minutes * repetitions

  claim low.minutes * high.repetitions <= high.minutes * low.repetitions
}

pub spec fn Ratio.is_equal_to(self, other: Ratio) -> Bool {
  @minutes * other.repetitions == other.minutes * @repetitions
}

pub fn Ratio.in_lowest_terms(self) -> Ratio {
  claim never panics
  claim @is_equal_to(result), result.minutes <= @minutes

  divisor = @minutes.gcd(@repetitions)
  Ratio { minutes: @minutes / divisor, repetitions: @repetitions / divisor }
}

test "tells apart ratios that floats can't" {
  huge = 1_000_000_000_000_000_000
  larger = Ratio { minutes: huge - 1, repetitions: huge }
  smaller = Ratio { minutes: huge - 2, repetitions: huge - 1 }
  expect larger.exceeds(smaller) and not smaller.exceeds(larger) and not larger.exceeds(larger)
}
