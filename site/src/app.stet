import site
import widgets/tooltips
import ./focus
import ./views/masthead { Masthead }
import ./views/mix { Legend }
import ./views/timeline { Timeline, ZoomButtons }

const config = site.Config { base: "./" }

view Page() {
  <div class="app" on.keydown.escape={if not event.in_text_field { focus.choose(none) }}>
    <Masthead/>
    <main>
      <div class="work">
        <section class="panel" aria-label="Flights">
          <header><Legend/><ZoomButtons/></header><Timeline/>
        </section>
      </div>
    </main>
    <tooltips.Tooltips/>
  </div>
}
