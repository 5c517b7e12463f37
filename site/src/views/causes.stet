// The chosen period's original delays, ranked by the minutes that they caused.
import browser
import icons { Icon }
import extra/data_table { column }
import ../focus { Grouping }
import ../report { CauseRow, ranking_to_csv }
import ../rules/ranking { Scope, rank }
import ../source
import ./buttons { TraceButton }
import ./first_row { BackToFirstRow }
import ./screen

table label(scope: Scope) -> Str {
  :started => "Started in this period"
  :felt    => "Felt in this period"
}

table explanation(scope: Scope) -> Str {
  :started => "Counts all the knock-on, even after the period has ended."
  :felt    => "Counts only this period's minutes, wherever they started."
}

live cause_rows: List<CauseRow> = if focus.grouping == :flight {
  rank(source.week, focus.period, focus.scope).map(cause => CauseRow.of_flight(cause, source.week))
} else {
  focus.groups.map(group => CauseRow.of_group(group))
}

pub view Causes() {
  <section class="panel causes" aria-label="Original delays">
    <header>
      <h2>"Original delays, by minutes caused"</h2>
      <button
        class="ghost icon small"
        aria-label="Download the ranking as CSV"
        data-tip="Download the ranking as CSV"
        on.click={download()}
      >
        <Icon name={icons.download}/>
      </button>
    </header>
    <div class="segmented" role="group" aria-label="Grouping">
      for choice in Grouping.all {
        <button
          class="small"
          aria-pressed={focus.grouping == choice}
          on.click={focus.group_by(choice)}
        >
          "By {choice.name}"
        </button>
      }
    </div>
    <div class="segmented" role="group" aria-label="Which delays">
      for choice in Scope.all {
        <button
          class="small"
          aria-pressed={focus.scope == choice}
          on.click={focus.set_scope(choice)}
        >
          {label(choice)}
        </button>
      }
    </div>
    <p class="hint">{explanation(focus.scope)}</p>
    <Ranking key={focus.grouping}/>
  </section>
}

fn download() {
  text = ranking_to_csv(@cause_rows, focus.period, focus.scope, source.sheet.is_utc)
  Files.download(File([text], "knock-on-by-{focus.grouping.name}.csv"))
}

view Ranking() {
  live columns = [
    column("name", focus.grouping.title, width: 152, cell_class: "wrap"),
    column("own", "Own", hidden: screen.is_narrow, width: 56),
    column("knock_on", "Knock-on", width: 96),
    column("total", "Total", width: 64),
  ]
  live table =
    data_table.table(@cause_rows, row => row.id, @columns, default_sort: "-total", is_paged: false)

  <data_table.Table
    class="ranking"
    table={@table}
    label="Original delays"
    empty="None. Try a longer period."
    cards={false}
  >
    view cell(row, field) {
      match field {
        "name" => {
          if row.choice is some(choice) { <TraceButton choice={choice} name={row.name}/> }
          <small>
            if screen.is_narrow and focus.grouping != :flight { "{row.own.with_commas()} own · " }
            {row.detail}
          </small>
        }
        "total" => <Total minutes={row.total} most={@cause_rows.first()?.total else 1}/>
        "own" => "{row.own.with_commas()}"
        else => "{row.knock_on.with_commas()}"
      }
    }
  </data_table.Table>
  <BackToFirstRow selector="div.ranking" follows_scope={true}/>
}

view Total(minutes: Int, most: Int) {
  <b>{minutes.with_commas()}</b>
  <div class="share" style.width="{minutes * 100 / most}%"></div>
}
