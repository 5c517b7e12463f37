// The flights themselves, either in their lanes or in a table.
import browser
import icons { Icon }
import extra/data_table { DataTable, column }
import widgets/tabs
import ../focus
import ../report { flight_rows, to_csv }
import ../source
import ../words
import ./buttons { TraceButton }
import ./first_row { BackToFirstRow }
import ./timeline { LaneControls, Timeline }

table Layout | title: Str {
  lanes      | "Aircraft lanes"
  rows       | "Table"
}

pub view Flights() {
  var layout = Layout.lanes

  <section class="panel" aria-label="Flights">
    <header>
      <tabs.Tabs
        id="layouts"
        aria-label="Layout"
        items={Layout.all}
        selected={@layout}
        on.select={@layout = value}
      >
        view label(choice) { {choice.title} }
      </tabs.Tabs>
      if @layout == :lanes {
        <p class="hint">"Click a flight to trace it. The thin strip before it shows its delay."</p>
        <LaneControls/>
      } else {
        <p class="hint">"Due to leave {words.period(focus.period)}. The figures are minutes."</p>
        <button class="ghost small" on.click={download()}>
          <Icon name={icons.download}/>"Download all as CSV"
        </button>
      }
    </header>
    <tabs.Panel id="layouts">
      if @layout == :lanes { <Timeline/> } else { <FlightTable/> }
    </tabs.Panel>
  </section>
}

fn download() {
  Files.download(File([to_csv(source.week, source.sheet.is_utc)], "knock-on.csv"))
}

view FlightTable() {
  live rows = flight_rows(source.week, focus.period)
  live columns = [
    column("flight", "Flight", width: 80),
    column("due", "Due", width: 104, searchable: false),
    column("route", "Route", width: 88),
    column("aircraft", "Aircraft", filter: true, width: 84),
    column("crew", "Crew", filter: true, width: 110),
    column("delay", "Delay", width: 72, searchable: false),
    column("inherited", "Inherited", width: 92, searchable: false),
    column("new", "New", width: 64, searchable: false),
    column("absorbed", "Absorbed", width: 98, searchable: false),
    column("note", "Note", width: 130),
  ]
  live table =
    data_table.table(@rows, row => "{row.leg}", @columns, default_sort: "-delay", is_paged: false)

  <DataTable
    class="flight-table"
    table={@table}
    label="Flights"
    empty="No flights were due then."
    cards={false}
  >
    view cell(row, field) {
      match field {
        "flight" => <TraceButton choice={:flight(row.leg)} name={row.flight}/>
        "due" => "{words.short_day(row.due)} {words.clock(row.due)}"
        "crew" => <Crews cell={row.crew}/>
        "inherited" if row.inherited > 0 => {
          <span class="muted">"{row.via} "</span> "{row.inherited}"
        }
        else => "{@table.cell_text(row, field)}"
      }
    }
  </DataTable>
  <BackToFirstRow selector="div.flight-table" follows_scope={false}/>
}

// A long list wraps after its slashes.
view Crews(cell: Str) {
  <span class="crews">
    for at, name in cell.split('/').list() key at {
      if at > 0 { "/" <wbr/> }
      {name}
    }
  </span>
}
