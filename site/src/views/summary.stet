// What the chosen period adds up to.
import ../focus
import ../rules/totals { late_from, totals_in }
import ../source
import ../words
import ./mix { Breakdown }

pub view Summary() {
  live totals = totals_in(source.week, focus.period)

  <section class="panel summary" aria-label="The period's totals">
    <header>
      <h2 aria-live="polite">{words.period(focus.period)}</h2>
      if focus.brushed is not none {
        <button class="link" on.click={focus.clear_period()}>"Clear period"</button>
      }
    </header>
    <p class="headline"><b>{@totals.delay().with_commas()}</b>" min of departure delay"</p>
    <p class="hint">
      "{@totals.late_flights.with_commas()} of {@totals.flights.with_noun("flight", "flights")} left {late_from} min late or more"
    </p>
    <Breakdown totals={@totals}/>
  </section>
}
