// The chosen flight: how its delay divides, what it waited for, and what came of it.
import icons { Icon }
import ../focus
import ../rules/flight { Flight, Minute, Times }
import ../rules/ranking { rank }
import ../rules/split { Inbound, Resource }
import ../rules/totals { Totals }
import ../rules/week { Leg }
import ../source
import ../words
import ./buttons { FlightLink, StopButton }
import ./family_tree { FamilyTree }
import ./group_trace { GroupTrace }
import ./mix { Breakdown }

live causes = rank(source.week, source.days, :started)

pub view Trace() {
  <section
    class="panel trace"
    aria-label="The chosen {if focus.chosen_group is none { "flight" } else { focus.grouping.name }}"
    tabindex="-1"
  >
    if focus.chosen_flight is some(at) and source.week.legs.get(at) is some(leg) {
      <Heading flight={leg.flight}/>
      <div class="parts">
        <div>
          <p class="verdict" aria-live="polite">"{words.verdict(leg)} {consequence(leg, at)}"</p>
          <Breakdown totals={totals_of(leg)}/>
        </div>
        <div>
          <h3>"Its plane and crew"</h3>
          <ul class="inbounds">
            <Arrival leg={leg} resource={:plane} name={leg.flight.aircraft} inbound={leg.plane}/>
            for nth, name in leg.flight.crews key nth {
              <Arrival leg={leg} resource={:crew} name={name} inbound={leg.crews[nth]}/>
            }
            if leg.flight.crews.is_empty() {
              <li class="crew"><Icon name={icons.users}/><span>"No crew was given."</span></li>
            }
          </ul>
          if not leg.shares.is_empty() { <Origins leg={leg}/> }
        </div>
        <div><h3>"Ancestors and descendants"</h3><FamilyTree chosen={at}/></div>
      </div>
    } else if focus.chosen_group is some(group) {
      <GroupTrace key={group.culprit} group={group}/>
    } else {
      <p class="muted">"Click a flight to see where its delay came from, and where it went."</p>
    }
  </section>
}

view Heading(flight: Flight) {
  due = flight.planned.departure

  <header>
    <h2>"{flight.number} {words.route(flight)}"</h2>
    <p class="muted times">
      "{words.long_day(due)} · planned {span(flight.planned, due)} · flown {span(flight.actual, due)}"
    </p>
    if not flight.note.is_empty() { <span class="badge warning">{flight.note}</span> }
    <StopButton/>
  </header>
}

view Arrival(leg: Leg, resource: Resource, name: Str, inbound: Inbound?) {
  <li class={if resource == :plane { "plane" } else { "crew" }}>
    <Icon name={if resource == :plane { icons.plane } else { icons.users }}/>
    <span>
      if inbound is some(came) {
        <b>{name}</b> " came off " <FlightLink at={came.leg}/>
        if came.late > 0 { ", {words.minutes(came.late)} late" } else { " on time" }
        ", ready at {words.clock_seen_from(came.ready, leg.flight.planned.departure)}. "
        if leg.split.source == came { <span class="badge">"Credited"</span> }
      } else {
        <b>{name}</b> " has no earlier flight to connect from."
      }
    </span>
  </li>
}

view Origins(leg: Leg) {
  <h3>"Where the inherited minutes started"</h3>
  <ul class="origins">
    for share in leg.shares.sorted_by(it => -it.minutes) key share.origin {
      flight = source.week.legs[share.origin].flight
      <li>
        <b>{words.minutes(share.minutes)}</b>
        <span>
          " "
          <FlightLink at={share.origin}/>
          ", {words.due(flight)} "
          <span class="muted">{flight.note}</span>
        </span>
      </li>
    }
  </ul>
}

fn span(times: Times, due: Minute) -> Text {
  "{words.clock_seen_from(times.departure, due)}–{words.clock(times.arrival)}"
}

fn totals_of(leg: Leg) -> Totals {
  var totals = Totals {}
  totals.add(leg)
  totals
}

fn consequence(leg: Leg, at: Size) -> Text {
  lost = leg.flight.lost_en_route()
  en_route = if lost > 0 { "It lost {words.minutes(lost)} en route. " } else { "" }
  cause = @causes.first_where(it => it.origin == at and it.knock_on > 0) else return en_route
  later = cause.flights_hit.with_noun("later flight", "later flights")
  "{en_route}The delay that started here cost {later} {words.minutes(cause.knock_on)}."
}
