// Airport slots: the minutes of the timetable at which some flights have to leave.
import ./network { Flight }

pub const max_slot = 10_080  // A week.

pub type SlotMinute = Int where 0 <= it <= max_slot
pub type Slots = Map<Flight, SlotMinute>

// The minute at which a flight would leave if it had nothing to wait for.
pub fn start_of(flight: Flight, slots: Slots) -> SlotMinute { slots.get(flight) else 0 }
