// The results as a row for each flight or each cause, to show in a table or to save.
import csv
import fields
import ./choice { Choice }
import ./input/names { join_crews }
import ./rules/flight { Minute }
import ./rules/groups { Group }
import ./rules/period { Period }
import ./rules/ranking { Cause, Scope }
import ./rules/week { Leg, Week }
import ./words

// A row of the table of flights. `leg` is the flight's position in the week.
pub data FlightRow {
  leg: Int,
  flight: Text,
  due: Minute,
  route: Text,
  aircraft: Text,
  crew: Text,
  delay: Int,
  inherited: Int,
  via: Text,
  new: Int,
  absorbed: Int,
  note: Text,
}

pub FlightRow is fields.Fields

// A row of the ranking. `choice` is what a click on it traces.
pub data CauseRow {
  id: Text,
  choice: Choice?,
  name: Text,
  detail: Text,
  own: Int,
  knock_on: Int,
  total: Int,
  delays: Int,
  flights_hit: Int,
}

// Sorting a long ranking is slower if the table goes through each row's choice. Every row has one,
// but a field that's skipped has to be optional.
pub CauseRow is fields.Fields { skip choice }

pub fn flight_rows(week: Week, period: Period) -> List<FlightRow> {
  var rows = List<FlightRow>()
  for at, leg in week.legs {
    flight = leg.flight
    if not period.has(flight) { continue }
    rows.push(FlightRow {
      leg: at,
      flight: flight.number,
      due: flight.planned.departure,
      route: words.route(flight),
      aircraft: flight.aircraft,
      crew: join_crews(flight.crews),
      delay: flight.delay(),
      inherited: leg.split.inherited,
      via: leg.split.source?.resource.name else "",
      new: leg.split.new,
      absorbed: leg.split.absorbed,
      note: flight.note,
    })
  }

  rows
}

pub fn CauseRow.of_flight(cause: Cause, week: Week) -> CauseRow {
  flight = week.legs[cause.origin].flight
  var details = List<Text>()
  if not flight.note.is_empty() { details.push(flight.note) }
  if flight.lost_en_route() > 0 { details.push("lost {flight.lost_en_route()} en route") }
  if cause.flights_hit > 0 {
    details.push("hit {cause.flights_hit.with_noun("flight", "flights")}")
  }

  CauseRow {
    id: "{cause.origin}",
    choice: :flight(cause.origin),
    name: words.name(flight),
    detail: details.join(" · "),
    own: cause.own,
    knock_on: cause.knock_on,
    total: cause.total(),
    delays: 1,
    flights_hit: cause.flights_hit,
  }
}

pub fn CauseRow.of_group(group: Group) -> CauseRow {
  (delays, hit) =
    (group.delays.with_noun("delay", "delays"), group.flights_hit.with_noun("flight", "flights"))
  CauseRow {
    id: group.culprit.title(),
    choice: :group(group.culprit),
    name: group.culprit.title(),
    detail: "{delays} · hit {hit}",
    own: group.own,
    knock_on: group.knock_on,
    total: group.total(),
    delays: group.delays,
    flights_hit: group.flights_hit,
  }
}

// The file has all that was read as well as the results, so it can be opened here again.
pub fn to_csv(week: Week, is_utc: Bool) -> Text {
  var writer = csv.Writer.for_people(',')
  for at, leg in week.legs {
    cells = headed_cells(week, leg, is_utc)
    if at == 0 { writer.write_row(cells.map(cell => cell.0)) }
    writer.write_row(cells.map(cell => cell.1))
  }

  marked_as_utf8(writer.take_text())
}

pub fn ranking_to_csv(rows: [CauseRow], period: Period, scope: Scope, is_utc: Bool) -> Text {
  var writer = csv.Writer.for_people(',')
  writer.write_row([
    "name", "own", "knock-on", "total", "delays", "flights hit", "period start", "period end",
    "started or felt",
  ])

  counted: List<Text> = [stamp(period.start, is_utc), stamp(period.end, is_utc), scope.name]
  for row in rows {
    figures = [row.own, row.knock_on, row.total, row.delays, row.flights_hit].map(it => "{it}")
    writer.write_row([row.name] + figures + copy counted)
  }

  marked_as_utf8(writer.take_text())
}

// Excel needs this mark to read the file as UTF-8.
fn marked_as_utf8(text: Str) -> Text { "\u{feff}{text}" }

fn headed_cells(week: Week, leg: Leg, is_utc: Bool) -> List<(Text, Text)> {
  flight = leg.flight
  [
    ("flight", flight.number),
    ("aircraft", flight.aircraft),
    ("crew", join_crews(flight.crews)),
    ("from", flight.from),
    ("to", flight.to),
    ("planned departure", stamp(flight.planned.departure, is_utc)),
    ("planned arrival", stamp(flight.planned.arrival, is_utc)),
    ("actual departure", stamp(flight.actual.departure, is_utc)),
    ("actual arrival", stamp(flight.actual.arrival, is_utc)),
    ("note", on_one_line(flight.note)),
    ("delay", "{flight.delay()}"),
    ("inherited", "{leg.split.inherited}"),
    ("new", "{leg.split.new}"),
    ("absorbed", "{leg.split.absorbed}"),
    ("inherited via", leg.split.source?.resource.name else ""),
    ("inherited from", leg.parent().map(parent => words.name(week.legs[parent].flight)) else ""),
  ]
}

// A cell of several lines may be taken for rows between stray quotes, and get the file refused.
fn on_one_line(note: Str) -> Text {
  note.replace("\r\n", " ").replace("\r", " ").replace("\n", " ")
}

fn stamp(at: Minute, is_utc: Bool) -> Text {
  "{words.date_of(at)} {words.clock(at)}{if is_utc { "Z" } else { "" }}"
}
