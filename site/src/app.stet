import icons { Icon }
import site
import widgets/tooltips
import ./views/mix { Legend }
import ./views/timeline { Timeline }

const config = site.Config { base: "./" }

view Page() {
  <div class="app">
    <header class="masthead">
      <h1><Icon name={icons.plane_takeoff}/>"Knock-On"</h1>
      <p class="muted">"Every late departure, traced to the delay that started it"</p>
    </header>
    <main>
      <div class="work">
        <section class="panel" aria-label="Flights"><header><Legend/></header><Timeline/></section>
      </div>
    </main>
    <tooltips.Tooltips/>
  </div>
}
