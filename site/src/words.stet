// How times, minutes and flights are put in words.
import time
import ./rules/flight { Flight, Minute }
import ./rules/period { Period, day, hour }
import ./rules/week { Leg }
import ./wrong_days { is_oddly_early }

const weekdays: List<Text> = ["Mon", "Tue", "Wed", "Thu", "Fri", "Sat", "Sun"]

pub fn date_of(at: Minute) -> time.Date { time.Date.from_day_number(at.floor_div(day)) }

pub fn clock(at: Minute) -> Text {
  "{(at.floor_mod(day) / hour).zero_pad(2)}:{at.floor_mod(hour).zero_pad(2)}"
}

// Names the day as well, if it isn't the one that the reader has in mind.
pub fn clock_seen_from(at: Minute, today: Minute) -> Text {
  if date_of(at) == date_of(today) { clock(at) } else { "{short_day(at)} {clock(at)}" }
}

pub fn short_day(at: Minute) -> Text { "{weekdays[date_of(at).weekday() - 1]} {date_of(at).day}" }

pub fn long_day(at: Minute) -> Text {
  "{short_day(at)} {time.month_names[date_of(at).month - 1][..3]}"
}

pub fn period(span: Period) -> Text {
  (first, last) = (span.start, span.end - 1)
  is_one_day = date_of(first) == date_of(last)
  if span.start % day == 0 and span.end % day == 0 {
    return if is_one_day { long_day(first) } else { "{long_day(first)} to {long_day(last)}" }
  }

  end: Text = if span.end % day == 0 { "24:00" } else { clock(span.end) }
  if is_one_day { return "{long_day(first)}, {clock(first)} to {end}" }
  "{short_day(first)} {clock(first)} to {short_day(last)} {end}"
}

pub fn minutes(count: Int) -> Text { "{count.with_commas()} min" }

pub fn route(flight: Flight) -> Text {
  if flight.from.is_empty() and flight.to.is_empty() { "" } else { "{flight.from}–{flight.to}" }
}

// A flight's number comes round again each day, so it takes the planned time to tell which it is.
pub fn name(flight: Flight) -> Text { "{flight.number}, {due(flight)}" }

pub fn due(flight: Flight) -> Text {
  "{short_day(flight.planned.departure)} {clock(flight.planned.departure)}"
}

pub fn verdict(leg: Leg) -> Text {
  if is_oddly_early(leg.flight) { return "Left {minutes(leg.flight.minutes_early())} early." }

  delay = leg.flight.delay()
  if delay == 0 { return "Left on time." }
  source = leg.split.source else return "Left {minutes(delay)} late, all of it new."
  if leg.split.new == 0 {
    return "Left {minutes(delay)} late, all inherited from its {source.resource.name}."
  }

  "Left {minutes(delay)} late: {leg.split.inherited} inherited from its {source.resource.name} and {leg.split.new} new."
}

expect (clock_seen_from(5, 600), clock_seen_from(-5, 600)) == ("00:05", "Wed 31 23:55")
expect (long_day(-1), clock(-1)) == ("Wed 31 Dec", "23:59")
expect period(Period { start: 0, end: day }) == "Thu 1 Jan"
expect period(Period { start: 0, end: 2 * day }) == "Thu 1 Jan to Fri 2 Jan"
expect period(Period { start: 60, end: day }) == "Thu 1 Jan, 01:00 to 24:00"
expect period(Period { start: 0, end: day + 60 }) == "Thu 1 00:00 to Fri 2 01:00"
