// The chosen reason or airport: its figures, how long it was felt, and the delays that it's made
// of.
import fields
import extra/data_table { column }
import ../focus
import ../rules/footprint { Delay, last_departure }
import ../rules/groups { Group }
import ../source
import ../words
import ./buttons { FlightLink, StopButton, TraceButton }
import ./first_row { BackToFirstRow }

data DelayRow { leg: Int, flight: Text, detail: Text, minutes: Int }
DelayRow is fields.Fields

pub view GroupTrace(group: Group) {
  <header>
    <h2 aria-live="polite">{group.culprit.title()}</h2>
    <p class="muted">
      "Minutes that {if focus.scope == :felt { "were felt" } else { "started" }} {words.period(focus.period)}"
    </p>
    <StopButton/>
  </header>
  <div class="halves">
    <div>
      <dl>
        <Figure name="Own" count={group.own}/>
        <Figure name="Knock-on" count={group.knock_on}/>
        <Figure name="Total" count={group.total()}/>
        <Figure name="Delays" count={group.delays}/>
        <Figure name="Flights hit" count={group.flights_hit}/>
      </dl>
      if last_departure(group.portions) is some(at) {
        left = source.week.legs[at].flight.actual.departure
        <p class="last">
          "The last departure that its minutes fell on was " <FlightLink at={at}/>
          ", which left on {words.short_day(left)} at {words.clock(left)}."
        </p>
      }
    </div>
    <Delays/>
  </div>
}

view Figure(name: Str, count: Int) {
  <div><dt>{name}</dt><dd>{count.with_commas()}</dd></div>
}

view Delays() {
  live rows = focus.delays.map(delay => row_for(delay))
  live columns = [
    column("flight", "Its delays", cell_class: "wrap"),
    column("minutes", "Minutes", width: 88),
  ]
  live table =
    data_table.table(@rows, row => "{row.leg}", @columns, default_sort: "-minutes", is_paged: false)

  <data_table.Table class="delays" table={@table} label="Its delays" cards={false}>
    view cell(row, field) {
      if field == "flight" {
        <TraceButton choice={:flight(row.leg)} name={row.flight}/> " "
        <span class="hint">{row.detail}</span>
      } else {
        {row.minutes.with_commas()}
      }
    }
  </data_table.Table>
  <BackToFirstRow selector="div.delays" follows_scope={true}/>
}

fn row_for(delay: Delay) -> DelayRow {
  flight = source.week.legs[delay.origin].flight
  detail = if focus.grouping == :reason { words.route(flight) } else { flight.note }
  DelayRow { leg: delay.origin, flight: words.name(flight), detail, minutes: delay.minutes }
}
