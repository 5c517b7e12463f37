// The chosen period's original delays, ranked by the minutes that they caused.
import fields
import extra/data_table { column }
import ../focus
import ../rules/ranking { Cause, Scope, rank }
import ../rules/week { Week }
import ../source
import ../words
import ./screen
import ./trace { TraceButton }

data CauseRow { leg: Int, flight: Text, detail: Text, own: Int, knock_on: Int, total: Int }
CauseRow is fields.Fields

table label(scope: Scope) -> Str {
  :started => "Started in this period"
  :felt    => "Felt in this period"
}

table explanation(scope: Scope) -> Str {
  :started => "Counts all the knock-on, even after the period has ended."
  :felt    => "Counts only this period's minutes, wherever they started."
}

pub view Causes() {
  var scope = Scope.started
  live rows = rank(source.week, focus.period, @scope).map(cause => row_for(cause, source.week))
  live columns = [
    column("flight", "Flight", width: 152, cell_class: "wrap"),
    column("own", "Own", hidden: screen.is_narrow, width: 56),
    column("knock_on", "Knock-on", width: 96),
    column("total", "Total", width: 64),
  ]
  live table =
    data_table.table(@rows, row => "{row.leg}", @columns, default_sort: "-total", is_paged: false)

  <section class="panel causes" aria-label="Original delays">
    <header><h2>"Original delays, by minutes caused"</h2></header>
    <div class="segmented" role="group" aria-label="Which delays">
      for choice in Scope.all {
        <button class="small" aria-pressed={@scope == choice} on.click={@scope = choice}>
          {label(choice)}
        </button>
      }
    </div>
    <p class="hint">{explanation(@scope)}</p>
    <data_table.Table
      class="ranking"
      table={@table}
      label="Original delays"
      empty="None. Try a longer period."
      cards={false}
    >
      view cell(row, field) {
        match field {
          "flight" => {
            <TraceButton leg={row.leg} name={row.flight}/>
            <small>{row.detail}</small>
          }
          "total" => <Total minutes={row.total} most={@rows.first()?.total else 1}/>
          "own" => "{row.own.with_commas()}"
          else => "{row.knock_on.with_commas()}"
        }
      }
    </data_table.Table>
  </section>
}

view Total(minutes: Int, most: Int) {
  <b>{minutes.with_commas()}</b>
  <div class="share" style.width="{minutes * 100 / most}%"></div>
}

fn row_for(cause: Cause, week: Week) -> CauseRow {
  flight = week.legs[cause.origin].flight
  var details = List<Text>()
  if not flight.note.is_empty() { details.push(flight.note) }
  if flight.lost_en_route() > 0 { details.push("lost {flight.lost_en_route()} en route") }
  if cause.flights_hit > 0 {
    details.push("hit {cause.flights_hit.with_noun("flight", "flights")}")
  }

  CauseRow {
    leg: cause.origin,
    flight: words.name(flight),
    detail: details.join(" · "),
    own: cause.own,
    knock_on: cause.knock_on,
    total: cause.total(),
  }
}
