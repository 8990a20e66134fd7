// The options for a timetable to publish, and the check that they go together.
import ./days { Hours }
import ./grids { Grid }
import ./network { max_total }
import ./slots { NamedSlot }

pub type ChosenPeriod = Int where 1 <= it <= max_total

// `day_without_period` depends on the network, so it's only found when the plan is made.
pub table Mistake    | message: Str {
  period_off_grid    | "--period must be a multiple of --grid"
  day_alone          | "--day needs --grid or --period"
  day_off_grid       | "--day must start at a multiple of --grid, in minutes from midnight"
  day_without_period | "--day needs --period, since no circuit limits the period"
  slot_alone         | "--slot needs --grid or --period"
  slot_off_grid      | "--slot must be at a multiple of --grid"
}

pub type Request {
  pub readonly grid: Grid?,
  pub readonly period: ChosenPeriod?,
  pub readonly hours: Hours?,
  pub readonly slots: List<NamedSlot>,
}
  claim if @grid is some(grid) and @period is some(period) { period % grid == 0 }
  claim @hours is none or @grid is not none or @period is not none
  claim @slots.is_empty() or @grid is not none or @period is not none
  claim if @grid is some(grid) {
    every slot in @slots { slot.minute % grid == 0 }
  }

pub fn Request.new(
  grid: Grid?,
  period: ChosenPeriod?,
  hours: Hours?,
  take slots: List<NamedSlot>,
) -> Request {
  if not slots.is_empty() and grid is none and period is none { fail Mistake.slot_alone }
  if grid is some(step) and slots.any(slot => slot.minute % step != 0) {
    fail Mistake.slot_off_grid
  }

  if grid is some(step) and period is some(minutes) and minutes % step != 0 {
    fail Mistake.period_off_grid
  }

  if hours is some(Hours { start, .. }) {
    if grid is none and period is none { fail Mistake.day_alone }
    if grid is some(step) and start % step != 0 { fail Mistake.day_off_grid }
  }

  Request { grid, period, hours, slots }
}
