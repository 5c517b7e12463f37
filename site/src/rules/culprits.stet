// What a flight's lost minutes are put down to: a reason, or an airport.
import text_search
import unicode
import ../input/names { read_name, standard_spelling, visible_part }
import ./week { Week }

// The text is empty if no reason or no airport was given.
pub type Culprit = reason(Text) | airport(Text) | en_route_to(Text)

const no_reason = "No reason given"

pub fn Culprit.title(self) -> Text {
  match self {
    :reason("") => no_reason
    :airport("") => "No airport given"
    :en_route_to("") => "En route, no airport given"
    :reason(name) | :airport(name) => name
    :en_route_to(name) => "En route to {name}"
  }
}

// Case, accents and characters that can't be seen don't count in alphabetical order.
pub fn Culprit.sort_key(self) -> Text { text_search.fold(visible_part(@title()).trim()) }

// The culprits for the two kinds of minutes that can start on one flight.
pub data Blame { at_gate: Culprit, en_route: Culprit }

pub fn blame_airports(week: Week) -> List<Blame> {
  claim result.size == week.legs.size
  claim every at, leg in week.legs {
    result[at].at_gate == :airport(leg.flight.from)
      and result[at].en_route == :en_route_to(leg.flight.to)
  }

  week.legs.map(leg => Blame {
    at_gate: :airport(leg.flight.from),
    en_route: :en_route_to(leg.flight.to),
  })
}

// The legs are in the order that they left, so a reason keeps the spelling of the first to have it.
pub fn blame_reasons(week: Week) -> List<Blame> {
  claim result.size == week.legs.size

  var spellings = Map<Text, Text>(), blames = List<Blame>()
  spellings[standard_spelling(no_reason)] = ""
  for leg in week.legs {
    note = leg.flight.note
    reason = Culprit.reason(match read_name(note) {
      some(name) => spellings.get_or_insert(name, unicode.words(note).join(" "))
      none => ""
    })

    blames.push(Blame { at_gate: reason, en_route: reason })
  }

  blames
}
