// Reads a time as timetables and spreadsheets write it.
import time
import ../rules/flight { Minute }
import ../rules/period { day, hour }

// `clock` is the minutes after midnight, moved to UTC if the time has an offset.
pub data WrittenTime { date: time.Date?, clock: Int, has_offset: Bool }

// A time that has no date is on the day that puts it at most this far before the one it follows.
const most_early = 3 * hour

// Reads 2027-01-05 06:30, 2027-01-05T06:30:00+01:00, 6:30 or 0630. Seconds are dropped.
pub fn read_time(text: Str) -> WrittenTime? {
  has_date = text.size > 10 and text[4] == '-' and text[10] is ' ' | 'T'
  date = if has_date { some(try time.Date.parse(text[..10])) } else { none }
  rest = if has_date { text[11..].trim() } else { text }

  (clock, offset) = try cut_offset(rest)
  minutes = (try read_clock(clock.trim())) - (offset else 0)
  WrittenTime { date, clock: minutes, has_offset: offset is not none }
}

pub fn WrittenTime.on(self, usual_date: time.Date) -> Minute {
  (@date else usual_date).day_number() * day + @clock
}

pub fn WrittenTime.following(self, earlier: Minute) -> Minute {
  if @date is some(date) { return @on(date) }
  earliest = earlier - most_early
  earliest + (@clock - earliest).floor_mod(day)
}

fn cut_offset(text: Str) -> (Str, Int?)? {
  if text.strip_suffix("Z") is some(clock) { return (clock, 0) }
  if text.cut('+') is (clock, some(ahead)) { return (clock, try read_offset(ahead)) }
  if text.cut('-') is (clock, some(behind)) { return (clock, -(try read_offset(behind))) }
  (text, none)
}

fn read_offset(text: Str) -> Int? {
  if text.size == 2 { read_clock("{text}00") } else { read_clock(text) }
}

fn read_clock(text: Str) -> Int? {
  match text.split(':').list() {
    [hours, minutes] => after_midnight(hours, minutes)
    [hours, minutes, seconds] if are_seconds(seconds) => after_midnight(hours, minutes)
    [digits] if digits.size is 3 | 4 and digits.parse_digits(10) is not none => {
      after_midnight(digits[..digits.size - 2], digits[digits.size - 2..])
    }
    else => none
  }
}

fn are_seconds(text: Str) -> Bool { text.to_float() is some(seconds) and 0.0 <= seconds < 60.0 }

fn after_midnight(hours_text: Str, minutes_text: Str) -> Int? {
  if hours_text.size > 2 or minutes_text.size != 2 { return none }
  hours = try hours_text.parse_digits(10)
  minutes = try minutes_text.parse_digits(10)
  total = hours * hour + minutes
  if minutes < hour and total <= day { total } else { none }
}
