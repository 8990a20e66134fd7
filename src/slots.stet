// Airport slots: the minutes of the timetable at which some flights have to leave.
import ./names { key_of }
import ./network { Flight }

pub const max_slot = 10_080  // A week.

pub type SlotMinute = Int where 0 <= it <= max_slot
pub type Slots = Map<Flight, SlotMinute>

// The minute at which a flight would leave if it had nothing to wait for.
pub fn start_of(flight: Flight, slots: Slots) -> SlotMinute { slots.get(flight) else 0 }

// A slot as the planner gives it.
pub data NamedSlot { name: Text, minute: SlotMinute }

pub NamedSlot is Shown {
  fn text(self) -> Text { "{@name}={@minute}" }
}

pub NamedSlot is FromText {
  misfit = "must be FLIGHT=MINUTE, with a whole number from 0 to 10080"

  fn read(text: Str) -> NamedSlot? {
    (name, some(digits)) = text.cut_last('=') else return none
    minute = try SlotMinute.of(try digits.parse_digits(10))
    if name.is_empty() { none } else { NamedSlot { name, minute } }
  }
}

pub type Refusal = unknown_flight(Text) | second_slot(Text)

// This slot is for that flight, at that minute.
pub spec fn NamedSlot.puts(self, flights: [Text], flight: Flight, minute: SlotMinute) -> Bool {
  flight < flights.size and key_of(flights[flight]) == key_of(@name) and minute == @minute
}

// The flights have all of the named slots, and no others.
pub spec fn is_assigned(flights: [Text], named: [NamedSlot], slots: Slots) -> Bool {
  every slot in named {
    any flight, minute in slots { slot.puts(flights, flight, minute) }
  }
    and every flight, minute in slots {
      any slot in named { slot.puts(flights, flight, minute) }
    }
}

// Gives each slot to the flight that it names.
pub fn assign(flights: [Text], named: [NamedSlot]) -> Slots {
  claim if succeeds {
    is_assigned(flights, named, result) and result.size == named.size
  }

  var slots: Slots = Map()
  if named.is_empty() { return slots }  // This saves indexing a long list's flights.

  flights_by_key = indexed(flights)
  for slot in named {
    key = key_of(slot.name) else fail Refusal.unknown_flight(slot.name)
    flight = flights_by_key.get(key) else fail Refusal.unknown_flight(slot.name)
    if slots.has(flight) { fail Refusal.second_slot(flights[flight]) }
    slots[flight] = slot.minute
  }

  slots
}

fn indexed(flights: [Text]) -> Map<Text, Flight> {
  claim every key, flight in result { flight < flights.size and key_of(flights[flight]) == key }

  var flights_by_key = Map<Text, Flight>()
  for flight, name in flights {
    key = key_of(name) else panic("a listed name has a key")
    flights_by_key[key] = flight
  }

  flights_by_key
}
