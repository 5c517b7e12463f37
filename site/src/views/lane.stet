// One aircraft's flights. A bar shows when a flight was flown, and the strip that leads up to it
// shows the wait since it was due to leave.
import ../focus
import ../rules/lanes { Lane }
import ../rules/totals { late_from }
import ../rules/week { Leg }
import ../source
import ../words
import ./mix { Mix }

pub view AircraftLane(lane: Lane) {
  <div class="lane" role="group" aria-label={lane.aircraft}>
    <span class="aircraft">{lane.aircraft}</span>
    <div class="track">
      for turn, at in lane.legs key at {
        leg = source.week.legs.get(at) else continue
        flight = leg.flight
        if focus.axis.shows(
          min(flight.planned.departure, flight.actual.departure),
          flight.actual.arrival,
        ) {
          // A long wait overlaps the next flight's, so they take turns on two rows.
          <div class="leg" class.second-row={turn % 2 == 1}><Wait leg={leg}/><Bar leg={leg}/></div>
        }
      }
    </div>
  </div>
}

view Wait(leg: Leg) {
  if leg.flight.delay() > 0 {
    <div
      class="wait"
      style.left="{focus.axis.place(leg.flight.planned.departure)}%"
      style.width="{focus.axis.width_of(leg.flight.delay())}%"
    >
      <Mix
        plane={leg.split.inherited_by(:plane)}
        crew={leg.split.inherited_by(:crew)}
        new={leg.split.new}
      />
    </div>
  }
}

view Bar(leg: Leg) {
  flight = leg.flight

  <button
    class="plain bar {tone(leg)}"
    tabindex="-1"
    aria-label={words.name(flight)}
    data-tip="{flight.number} {words.route(flight)} · {words.verdict(leg)} {flight.note}"
    style.left="{focus.axis.place(flight.actual.departure)}%"
    style.width="{focus.axis.width_of(flight.actual.arrival - flight.actual.departure)}%"
  >
    <span class="code">{flight.number}</span>
    <span class="route">{words.route(flight)}</span>
  </button>
}

// A late flight takes the color of the larger part of its delay.
fn tone(leg: Leg) -> Literal {
  if leg.flight.delay() < late_from { return "on-time" }
  if leg.split.new > leg.split.inherited { return "new" }
  if leg.split.source?.resource == :crew { "crew" } else { "plane" }
}
