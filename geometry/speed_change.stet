// What a change of speed makes of a ship's planned swings. Each is tied to a place along her line,
// which she now reaches sooner or later than planned.

import ./floats { greater, lesser, within }
import ./scratch { with_room }
import ./track { Hull, Ramp }

// A slowing ship's steps take no point of her hull further than this from where it would be without
// them. That leaves some of README.md's 25 cm for rounding, which can add centimeters on the
// longest runs.
const most_stray = 0.2

// Her `speed` at time 0 changes steadily until `end`, and then stays at `ratio` times what it was.
//
// Times are worked out from ratios and not from distances, which would round to 0 for a ship that
// has all but stopped.
pub data SpeedChange { speed: F64, ratio: F64, end: F64 }

// When she gets to where the plan has her at a time. It's 0 if she's past there already, and
// infinite if she stops short.
fn SpeedChange.time_at_place(self, planned: F64) -> F64 {
  if planned <= 0.0 { return 0.0 }

  // The time at which the plan has her where the change ends.
  planned_end = (1.0 + @ratio) / 2.0 * @end
  if planned > planned_end { return @end + (planned - planned_end) / @ratio }

  // Rounding can take the square just below 0 as she stops. If she starts with next to no speed, it
  // can be infinite, and she's there at once.
  pace = greater(1.0 - 2.0 * (1.0 - @ratio) * (planned / @end), 0.0).sqrt()
  lesser(2.0 * planned / (1.0 + pace), @end)
}

// Her swings if she gains speed. Each keeps its angle and its rate, and starts at its place, or
// when the one before it ends, if that's later. With no speed to start with, she keeps their times.
pub fn SpeedChange.sped_up(self, take swings: List<Ramp>) -> List<Ramp> {
  if @speed == 0.0 or @ratio == 1.0 { return swings }
  var free_at = 0.0
  for edit swing in swings {
    if swing.start > 0.0 {
      start = greater(@time_at_place(swing.start), free_at)
      swing = Ramp { ..swing, start, end: start + (swing.end - swing.start) }
    }

    free_at = swing.end
  }

  swings
}

// Her swings from time 0 to `horizon`, if she loses speed. `turn_rate` is that of any course change
// that's to go on top, and `turn_back` is when she starts to take that off again.
//
// She holds their line, so while she's losing speed, her rate of turn falls steadily. A leg has one
// rate, so such a turn is cut into steps that each have their mean rate. Her course is exact at the
// ends of each step, and lags a little between them.
pub fn SpeedChange.slowed(
  self,
  plan: [Ramp],
  hull: Hull,
  turn_rate: F64,
  turn_back: F64?,
  horizon: F64,
) -> List<Ramp> {
  moved = plan.filter_map(swing => {
    (start, end) = (@time_at_place(swing.start), lesser(@time_at_place(swing.end), horizon))
    if start < end { some(Ramp { ..swing, start, end }) } else { none }
  })

  // In a step, her course lags along a parabola, whose mean is two thirds of its peak. So her
  // middle strays by at most that times her run, and her ends by the peak times their reach too.
  run = moved.sum(swing => @run_while_slowing(swing.end) - @run_while_slowing(swing.start))
  most_lag = most_stray / (run * 2.0 / 3.0 + hull.half_length + hull.radius)

  var steps = with_room<Ramp>(moved.size)
  for swing in moved {
    slowed_at = within(@end, swing.start, swing.end)

    // A course change waits until the rate is down to `turn_rate`. If a step spanned that moment,
    // the change would fall behind, and stay behind after the step.
    freed_at = within(@time_at_pace(turn_rate / swing.rate.abs()), swing.start, slowed_at)
    for (start, end) in [(swing.start, freed_at), (freed_at, slowed_at), (slowed_at, swing.end)] {
      if start < end {
        @add_steps(Ramp { ..swing, start, end }, most_lag, turn_back, edit steps)
      }
    }
  }

  steps
}

// `part` has her times, and the rate that was planned. In a step, her course lags by at most an
// eighth of its length times the fall in her rate.
fn SpeedChange.add_steps(self, part: Ramp, most_lag: F64, turn_back: F64?, edit steps: List<Ramp>) {
  seconds = part.end - part.start
  lag = part.rate.abs() * (@pace(part.start) - @pace(part.end)) * seconds / 8.0
  count =
    greater((lag / most_lag).sqrt().ceil(), 1.0).to_int() else panic("a swing's angle is finite")
  var start = part.start
  for i in 1..=count {
    end = if i == count { part.end } else { part.start + seconds * F64(i) / F64(count) }

    // If she turned back within a step, she'd keep its lag for as long as turning back took.
    if turn_back is some(cut) and start < cut < end {
      steps.push(@step(start, cut, part.rate))
      start = cut
    }

    steps.push(@step(start, end, part.rate))
    start = end
  }
}

fn SpeedChange.step(self, start: F64, end: F64, planned_rate: F64) -> Ramp {
  Ramp { start, end, rate: planned_rate * @pace((start + end) / 2.0) }
}

// A slowing ship's speed, as a share of the planned one.
fn SpeedChange.pace(self, time: F64) -> F64 {
  if time < @end { greater(1.0 - (1.0 - @ratio) * (time / @end), @ratio) } else { @ratio }
}

// For a pace that she never has, this is before 0 or after `end`.
fn SpeedChange.time_at_pace(self, pace: F64) -> F64 { (1.0 - pace) / (1.0 - @ratio) * @end }

// How far she has run by `time`, or by `end` if that's sooner.
fn SpeedChange.run_while_slowing(self, time: F64) -> F64 {
  @speed * (1.0 + @pace(time)) / 2.0 * lesser(time, @end)
}
