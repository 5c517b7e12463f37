// The stretch of time that a drawing shows from its left edge to its right.
import ./flight { Minute }
import ./period { Period, day, hour }

const tick_steps = [15, 30, hour, 2 * hour, 3 * hour, 6 * hour, 12 * hour, day, 2 * day, 7 * day]

const shortest = F64(2 * hour)

pub data Axis { start: F64, length: F64 }

pub fn Axis.over(period: Period) -> Axis {
  Axis { start: F64(period.start), length: F64(period.length()) }
}

// How far across the drawing a minute is, in percent.
pub fn Axis.place(self, at: Minute) -> F64 { (F64(at) - @start) * 100.0 / @length }

pub fn Axis.width_of(self, minutes: Int) -> F64 { F64(minutes) * 100.0 / @length }

pub fn Axis.shows(self, from: Minute, to: Minute) -> Bool {
  F64(to) > @start and F64(from) < @start + @length
}

pub fn Axis.can_zoom_in(self) -> Bool { @length > shortest }

pub fn Axis.within(self, bounds: Period) -> Axis {
  length = min(max(@length, shortest), F64(bounds.length()))
  Axis { start: max(F64(bounds.start), min(@start, F64(bounds.end) - length)), length }
}

// Magnifies by `scale`, and brings the time that was at `from` to `to`. Those two are fractions of
// the drawing's width. A scale of 0, which the 0 key asks for, zooms all the way out.
pub fn Axis.moved(self, from: F64, to: F64, scale: F64, bounds: Period) -> Axis {
  if scale <= 0.0 { return Axis.over(bounds) }
  length = Axis { start: @start, length: @length / scale }.within(bounds).length
  Axis { start: @start + from * @length - to * length, length }.within(bounds)
}

// The minute that's this fraction of the way across, or else the one at the nearer edge.
pub fn Axis.minute_at(self, fraction: F64) -> Minute {
  whole(@start + (fraction * @length).clamp(0.0, @length - 1.0))
}

// Returns round times to label, of which there are about `most` at the most.
pub fn Axis.ticks(self, most: Int) -> List<Minute> {
  step = tick_steps.first_where(it => F64(it * most) >= @length) else (14 * day)
  first = whole(@start.ceil()).ceil_div(step) * step
  var ticks = List<Minute>()
  for tick in first..whole(@start + @length) by step { ticks.push(tick) }
  ticks
}

fn whole(minute: F64) -> Minute {
  minute.floor().to_int() else panic("an axis is within the calendar")
}
