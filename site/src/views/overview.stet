// The whole week's delay, hour by hour, with three ways to choose a period from it.
import widgets/range_slider { Range }
import ../focus
import ../rules/axis { Axis }
import ../rules/flight { Minute }
import ../rules/footprint { minutes_by_hour }
import ../rules/period { Period, covering, day, hour }
import ../rules/totals { totals_by_hour }
import ../source
import ../words
import ./brush { Brush }
import ./mix { Legend, Mix }
import ./screen

live whole = Axis.over(source.days)

pub view Overview() {
  <section class="panel overview" aria-label="Delay by the hour">
    <header>
      <h2>"Delay by the hour"</h2>
      if not source.settings.shows_pasted { <span class="badge">"Invented week"</span> }
      if source.sheet.is_utc { <span class="badge">"Times are UTC"</span> }
      if focus.chosen_group is some(group) {
        <p class="hint keyed traced">"Minutes from " <b>{group.culprit.title()}</b></p>
      } else {
        <p class="hint">"Drag across it to rank a period's causes."</p>
      }
      <Legend/>
    </header>
    <DayButtons/>
    <div class="chart" id="hours">
      <Columns/>
      <div
        class="in-view"
        style.left="{@whole.place(focus.axis.minute_at(0.0))}%"
        style.width="{focus.axis.length * 100.0 / @whole.length}%"
      ></div>
      <Brush axis={@whole} click_unit={day} on.choose={focus.go_to_period(value)}/>
    </div>
    <PeriodSlider/>
  </section>
}

view Columns() {
  live hours = totals_by_hour(source.week)
  live peak = @hours.map(it => it.delay()).max() else 0
  live parts: List<Int> = if focus.chosen_group is some(group) {
    minutes_by_hour(source.week, group.portions)
  } else {
    []
  }

  <span class="peak hint">
    if @peak > 0 { {words.minutes(@peak)} } else { "No delays" }
  </span>
  for at, totals in @hours key at {
    if totals.delay() > 0 {
      <div
        class="column"
        class.is-divided={not @parts.is_empty()}
        style.left="{@whole.width_of(at * hour)}%"
        style.width="{@whole.width_of(hour)}%"
        style.height="{F64(totals.delay()) * 100.0 / F64(@peak)}%"
      >
        <Mix plane={totals.by_plane} crew={totals.by_crew} new={totals.new}/>
        if @parts.get(at) is some(part) and part > 0 {
          <Part start={source.days.start + at * hour} minutes={part} of={totals.delay()}/>
        }
      </div>
    }
  }
}

// How much of one hour's column is the chosen reason's or airport's.
view Part(start: Minute, minutes: Int, of: Int) {
  <div
    class="part traced"
    role="img"
    aria-label="{words.short_day(start)} {words.clock(start)}: {minutes.with_commas()} of {words.minutes(of)}"
    style.height="{F64(minutes) * 100.0 / F64(of)}%"
  ></div>
}

view DayButtons() {
  is_crowded = screen.is_narrow or source.days.length() > 14 * day

  <div class="days">
    for midnight in source.days.start..source.days.end by day {
      period = covering(midnight, midnight, day)
      <button
        class="plain"
        aria-label={words.short_day(midnight)}
        aria-pressed={focus.brushed == period}
        on.click={focus.go_to_period(period)}
      >
        if is_crowded { "{words.date_of(midnight).day}" } else { {words.short_day(midnight)} }
      </button>
    }
  </div>
}

// The slider edits a range of its own, in hours from the first midnight, which follows the brush.
view PeriodSlider() {
  var range = Range { low: 0, high: 0 }

  fn show_period() {
    (period, first) = (focus.period, source.days.start)
    @range = Range { low: (period.start - first) / hour, high: (period.end - first) / hour }
  }

  // A period lasts at least an hour, so a thumb that meets the other is put back.
  fn slide() {
    first = source.days.start
    if @range.low < @range.high {
      (start, end) = (first + @range.low * hour, first + @range.high * hour)
      focus.preview_period(Period { start, end })
    }

    show_period()
  }

  task follow_brush {
    restart on focus.period, source.days

    show_period()
  }

  <range_slider.Slider
    class="period-slider"
    aria-label="Period"
    low_label="First hour"
    high_label="Last hour"
    max={source.days.length() / hour}
    value={edit @range}
    on.input={slide()}
    on.change={focus.go_to_period(focus.brushed)}
  />
}
