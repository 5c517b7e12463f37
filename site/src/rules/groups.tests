import ../input/invented { invent_week }
import ./culprits { blame_airports, blame_reasons }
import ./examples { Labeled, hop }
import ./flight { Flight }
import ./period { Period }
import ./portions { portions_in }
import ./ranking { Scope, rank }
import ./totals { whole_days }
import ./week { Turns, Week }

fn figures(group: Group) -> Text {
  "{group.culprit.title()} {group.own}/{group.knock_on}/{group.total()}/{group.delays}/{group.flights_hit}"
}

test "the foggy week has 14 reasons and 25 airports" {
  week = Week(invent_week(:fog), Turns {})
  portions = portions_in(week, whole_days(week), each(Scope.started, Scope.felt))
  reasons = rank_groups(portions, blame_reasons(week))
  expect (reasons.size, reasons.sum(it => it.total())) == (14, 10428)
  expect figures(reasons[0]) == "Fog at EDI 1134/5213/6347/12/80"
  airports = rank_groups(portions, blame_airports(week))
  expect (airports.size, figures(airports[0])) == (25, "EDI 1509/5578/7087/69/109")
}

test "ties are in alphabetical order, whatever their case, accents and invisible characters" {
  notes = ["Slot", "fog", "Équipage", "", "\u{200e}bags"]
  flights =
    List.filled_by(notes.size, at => Flight { ..hop("{at}", "", 0, late: 5), note: notes[at] })
  week = Week(flights, Turns {})
  groups = rank_groups(portions_in(week, whole_days(week), :started), blame_reasons(week))
  expect groups.map(it => it.culprit.title())
    == ["\u{200e}bags", "Équipage", "fog", "No reason given", "Slot"]
}

// Returns the minutes in one row that started on `origin` and fell on `at`. A reason has all that
// started on a flight with its note. An airport has the gate's part, to the nearest minute, and the
// rest is en route.
fn plain_minutes(week: Week, title: Str, by_airport: Bool, origin: Size, at: Size) -> Int {
  (flight, at_gate) = (week.legs[origin].flight, week.legs[origin].split.new)
  share = week.legs[at].shares.first_where(it => it.origin == origin)?.minutes else 0
  minutes = if at == origin { at_gate } else { share }
  if minutes == 0 { return 0 }

  if not by_airport {
    first = week.legs.first_where(it => it.flight.note.equals_no_case_ascii(flight.note))
    written = first?.flight.note else ""
    reason: Text = if written is "" | "-" { "No reason given" } else { written }
    return if reason == title { minutes } else { 0 }
  }

  exact = F64(minutes * at_gate) / F64(at_gate + flight.lost_en_route())
  gate_part = if at == origin { minutes } else { (exact + 0.5).floor().to_int_clamped(0, 999) }
  gate: Text = if flight.from == "" { "No airport given" } else { flight.from }
  way: Text = if flight.to == "" { "En route, no airport given" } else { "En route to {flight.to}" }
  if title == gate { gate_part } else if title == way { minutes - gate_part } else { 0 }
}

// In alphabetical order.
const titles: List<Text> = [
  "AMS", "bags", "EDI", "En route to AMS", "En route to EDI", "En route, no airport given", "Fog",
  "FOG", "No airport given", "No reason given",
]

fn plain_ranking(week: Week, period: Period, scope: Scope, by_airport: Bool) -> List<Text> {
  var rows = List<(Int, Text)>()
  for title in titles {
    var own = 0, knock_on = 0, delays = Set<Int>(), hit = Set<Int>()
    for at, leg in week.legs {
      for origin, first in week.legs {
        minutes = plain_minutes(week, title, by_airport, origin, at)
        if minutes == 0 or not period.has(if scope == :felt { leg.flight } else { first.flight }) {
          continue
        }

        delays.add(origin)
        if at == origin {
          own += minutes
        } else {
          knock_on += minutes
          hit.add(at)
        }
      }
    }

    total = own + knock_on
    if total > 0 {
      rows.push((total, "{title} {own}/{knock_on}/{total}/{delays.size}/{hit.size}"))
    }
  }

  rows.sorted_by(row => -row.0).map(row => row.1)
}

test "both rankings match a plain count, and add up as the ranking by flight does" (
  drawn: List<Labeled>,
  start: u8,
  length: u8,
  scope: Scope,
) {
  week = Week(drawn.map(it => it.flight()), Turns {})
  period = Period { start, end: Int(start) + 3 * Int(length) + 1 }
  causes = rank(week, period, scope)
  for by_airport in [false, true] {
    blames = if by_airport { blame_airports(week) } else { blame_reasons(week) }
    groups = rank_groups(portions_in(week, period, scope), blames)
    expect groups.map(it => figures(it)) == plain_ranking(week, period, scope, by_airport)
    expect groups.sum(it => it.own) == causes.sum(it => it.own)
    expect groups.sum(it => it.knock_on) == causes.sum(it => it.knock_on)
  }
}
