import ./examples { hop }
import ./flight { Flight }
import ./week { Turns }

fn reasons(notes: [Str]) -> List<Text> {
  flights = List.filled_by(notes.size, at => Flight { ..hop("A", "", 90 * at), note: notes[at] })
  blames = blame_reasons(Week(flights, Turns {}))
  expect blames.all(it => it.at_gate == it.en_route)
  blames.map(it => it.at_gate.title())
}

test "case, spaces, line breaks and invisible characters don't tell two reasons apart" {
  other = each("LATE BAGS", " late \u{a0} bags\t", "Late\nbags", "La\u{200b}te \u{feff} bags\u{ad}")
  expect reasons(["Late\r\n  bags", other]) == ["Late bags", "Late bags"]
}

test "accents and punctuation do, however an accent was typed" {
  expect reasons(["Dé-icing", "De-icing", "De icing", "DE\u{301}-ICING"])
    == ["Dé-icing", "De-icing", "De icing", "Dé-icing"]
}

test "a reason is spelled as on the first flight to leave with it, even one that was on time" {
  (due_first, left_first) = (hop("A", "", 0, late: 50), hop("B", "", 10))
  week = Week([Flight { ..due_first, note: "Fog" }, Flight { ..left_first, note: "fog" }], Turns {})
  expect blame_reasons(week).map(it => it.at_gate.title()) == ["fog", "fog"]
}

test "a note that would be blank as an airport gives no reason, nor does one that says so" {
  note = each("", "-", "?!", "n/a", "#N/A", "Null", "\u{200b}", "no  REASON\ngiven")
  week = Week([Flight { ..hop("A", "", 0), note }], Turns {})
  expect blame_reasons(week).map(it => it.at_gate) == [Culprit.reason("")]
  expect reasons([note, "tbd", "0"]) == ["No reason given", "tbd", "0"]
}

test "the gate's minutes go to the airport that was left, and the rest to the way to the next" {
  flights = [Flight { ..hop("A", "", 0), from: "EDI", to: "AMS" }, hop("A", "", 90)]
  expect blame_airports(Week(flights, Turns {}))
      .map(it => "{it.at_gate.title()}; {it.en_route.title()}")
    == ["EDI; En route to AMS", "No airport given; En route, no airport given"]
}
