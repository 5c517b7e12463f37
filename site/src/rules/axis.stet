// The stretch of time that a drawing shows from its left edge to its right.
import ./flight { Minute }
import ./period { Period, day, hour }

const tick_steps = [15, 30, hour, 2 * hour, 3 * hour, 6 * hour, 12 * hour, day, 2 * day, 7 * day]

pub data Axis { start: F64, length: F64 }

pub fn Axis.over(period: Period) -> Axis {
  Axis { start: F64(period.start), length: F64(period.length()) }
}

// How far across the drawing a minute is, in percent.
pub fn Axis.place(self, at: Minute) -> F64 { (F64(at) - @start) * 100.0 / @length }

pub fn Axis.width_of(self, minutes: Int) -> F64 { F64(minutes) * 100.0 / @length }

pub fn Axis.shows(self, from: Minute, to: Minute) -> Bool {
  F64(to) > @start and F64(from) < @start + @length
}

// Returns round times to label, of which there are about `most` at the most.
pub fn Axis.ticks(self, most: Int) -> List<Minute> {
  step = tick_steps.first_where(it => F64(it * most) >= @length) else (14 * day)
  first = whole(@start.ceil()).ceil_div(step) * step
  var ticks = List<Minute>()
  for tick in first..whole(@start + @length) by step { ticks.push(tick) }
  ticks
}

fn whole(minute: F64) -> Minute {
  minute.floor().to_int() else panic("an axis is within the calendar")
}
