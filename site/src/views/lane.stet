// One aircraft's flights. A bar shows when a flight was flown, and the strip that leads up to it
// shows the wait since it was due to leave.
import ../focus
import ../rules/lanes { Lane }
import ../rules/totals { late_from }
import ../rules/week { Leg }
import ../source
import ../words
import ./mix { Mix }

pub view AircraftLane(lane: Lane, on.press: Size) {
  <div class="lane" role="group" aria-label={lane.aircraft}>
    <span class="aircraft">{lane.aircraft}</span>
    <div class="track">
      for turn, at in lane.legs key at {
        leg = source.week.legs.get(at) else continue
        flight = leg.flight
        if focus.axis.shows(
          min(flight.planned.departure, flight.actual.departure),
          flight.actual.arrival,
        ) {
          // A long wait overlaps the next flight's, so they take turns on two rows.
          <div class="leg" class.second-row={turn % 2 == 1} data-kin={focus.kin.get(at)?.name}>
            <Wait leg={leg}/><Bar leg={leg} at={at} on.press={on.press(at)}/>
          </div>
        }
      }
    </div>
  </div>
}

view Wait(leg: Leg) {
  if leg.flight.delay() > 0 {
    <div
      class="wait"
      style.left="{focus.axis.place(leg.flight.planned.departure)}%"
      style.width="{focus.axis.width_of(leg.flight.delay())}%"
    >
      <Mix
        plane={leg.split.inherited_by(:plane)}
        crew={leg.split.inherited_by(:crew)}
        new={leg.split.new}
      />
    </div>
  }
}

// A press may yet turn into a drag, so it's the timeline that decides whether it was a click. The
// bar only takes the clicks that come with no pointer, as a screen reader's do.
view Bar(leg: Leg, at: Size, on.press) {
  flight = leg.flight
  is_lit = focus.kin.get(at) is some(kin) and kin != :stranger

  <button
    class="plain bar {tone(leg, is_lit)}"
    tabindex="-1"
    aria-pressed={focus.chosen_flight == at}
    aria-label={words.name(flight)}
    data-tip="{flight.number} {words.route(flight)} · {words.verdict(leg)} {flight.note}"
    style.left="{focus.axis.place(flight.actual.departure)}%"
    style.width="{focus.axis.width_of(flight.actual.arrival - flight.actual.departure)}%"
    on.pointerdown={if event.button == 0 { on.press() }}
    on.click={if event.click_count == 0 { focus.choose_flight(at) }}
  >
    <span class="code">{flight.number}</span>
    <span class="route">{words.route(flight)}</span>
  </button>
}

// A late flight takes the color of the larger part of its delay. Once it's lit, any delay counts.
fn tone(leg: Leg, is_lit: Bool) -> Literal {
  flight = leg.flight
  is_late = flight.delay() >= late_from or (is_lit and flight.delay() + flight.lost_en_route() > 0)
  if not is_late { return "on-time" }
  if leg.split.inherited == 0 or leg.split.new > leg.split.inherited { return "new" }
  if leg.split.source?.resource == :crew { "crew" } else { "plane" }
}
