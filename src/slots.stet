// Airport slots: the minutes of the timetable at which some flights have to leave.
import ./listing { key_of }
import ./network { Flight }

pub const max_slot = 10_080  // A week.

pub type SlotMinute = Int where 0 <= it <= max_slot
pub type Slots = Map<Flight, SlotMinute>

// The minute at which a flight would leave if it had nothing to wait for.
pub fn start_of(flight: Flight, slots: Slots) -> SlotMinute { slots.get(flight) else 0 }

// A slot as the planner gives it.
pub data NamedSlot { name: Text, minute: SlotMinute }

// Reads FLIGHT=MINUTE. A flight's name may have an = of its own.
pub fn parse_slot(text: Str) -> NamedSlot? {
  (name, some(digits)) = text.cut_last('=') else return none
  minute = try SlotMinute.of(try digits.parse_digits(10))
  if name.is_empty() { none } else { NamedSlot { name, minute } }
}

pub type Refusal = unknown_flight(Text) | second_slot(Text)

// Gives each slot to the flight that it names.
pub fn assign(flights: [Text], named: [NamedSlot]) -> Slots {
  claim if succeeds { result.values() == named.map(slot => slot.minute) }
  claim if succeeds {
    every flight, _ in result { flight < flights.size }
  }

  var slots: Slots = Map()
  if named.is_empty() { return slots }  // This saves indexing a long list's flights.

  flights_by_key = indexed(flights)
  for slot in named {
    key = key_of(slot.name) else fail Refusal.unknown_flight(slot.name)
    flight = flights_by_key.get(key) else fail Refusal.unknown_flight(slot.name)
    if slots.has(flight) { fail Refusal.second_slot(flights[flight]) }
    slots[flight] = slot.minute
  }

  slots
}

fn indexed(flights: [Text]) -> Map<Text, Flight> {
  claim every _, flight in result { flight < flights.size }

  var flights_by_key = Map<Text, Flight>()
  for flight, name in flights {
    key = key_of(name) else panic("a listed name has a key")
    flights_by_key[key] = flight
  }

  flights_by_key
}
