import site
import widgets/tooltips
import ./focus
import ./views/causes { Causes }
import ./views/caveats { Caveats }
import ./views/flights { Flights }
import ./views/masthead { Masthead }
import ./views/overview { Overview }
import ./views/summary { Summary }
import ./views/trace { Trace }

const config = site.Config { base: "./" }

view Page() {
  <div class="app" on.keydown.escape={if not event.in_text_field { focus.stop_tracing() }}>
    <Masthead/>
    <Caveats/>
    <main>
      <div class="work">
        <Overview/>
        <Flights/>
        <Trace/>
      </div>
      <div class="work"><Summary/><Causes/></div>
    </main>
    <tooltips.Tooltips/>
  </div>
}
