// The flights in their aircraft's lanes.
import icons { Icon }
import extra/gestures
import ../focus
import ../rules/axis { Axis }
import ../rules/flight { Minute }
import ../rules/period { day, hour }
import ../source
import ../words
import ./brush { Band, Brush }
import ./lane { AircraftLane }
import ./links { Links, lane_top }
import ./screen

const pixels_above_chosen = 145

pub view Timeline() {
  var pressed: Size? = none
  live ticks = focus.axis.ticks(if screen.is_narrow { 5 } else { 12 })

  task scroll_to_chosen {
    restart on focus.lanes

    await next_draw()
    scroll_to_anchor()
  }

  task scroll_to_largest_delay {
    run while not focus.delays.is_empty()
    restart on focus.delays

    await next_draw()
    scroll_to_anchor()
  }

  <div class="scroller" id="lanes">
    <div class="head">
      <div class="corner">{words.short_day(focus.axis.minute_at(0.0))}</div>
      <div class="ruler">
        <Ruler ticks={@ticks}/>
        <Brush axis={focus.axis} click_unit={hour} on.choose={focus.choose_period(value)}/>
      </div>
    </div>
    <Plot pressed={edit @pressed}>
      <Band axis={focus.axis}/>
      for tick in @ticks {
        <div
          class="gridline"
          class.midnight={tick % day == 0}
          style.left="{focus.axis.place(tick)}%"
        ></div>
      }
      <div>
        for lane in focus.lanes row_height 29 {
          <AircraftLane lane={lane} on.press={@pressed = value}/>
        }
      </div>
      <Links/>
    </Plot>
  </div>
}

// This scrolls just the lanes. Revealing the row would scroll the page too.
fn scroll_to_anchor() {
  if focus.anchor is some(at) {
    Window.scroll("lanes", 0, max(0, lane_top(source.week.legs[at].flight) - pixels_above_chosen))
  }
}

// The part that's dragged, pinched and scrolled sideways. Scrolling up and down is the browser's.
// `pressed` is the leg that the pointer went down on.
view Plot(edit pressed: Size?, children: view()) {
  var pointers = gestures.Pointers.new()

  <div
    class="plot"
    id="plot"
    role="group"
    aria-label="Timeline. The left and right arrows pan it, and plus and minus zoom."
    tabindex="0"
    on.pointerdown={if event.button == 0 { @pointers.press(event) }}
    on.pointermove={if @pointers.move(event) is some(motion) { follow(motion, event.width) }}
    on.pointerup={
      if @pointers.lift(event) {
        if @pressed is some(at) { focus.choose_flight(at) } else { focus.stop_tracing() }
      }
      @pressed = none
    }
    on.pointercancel={
      @pointers.cancel(event)
      @pressed = none
    }
    on.wheel={
      if event.ctrl or event.meta or event.dx.abs() > event.dy.abs() {
        event.prevent_default()
        follow(gestures.wheel(event), event.width)
      }
    }
    on.keydown={
      if gestures.key(event, 100.0, 100.0) is some(motion) and motion.dy == 0.0 {
        event.prevent_default()
        follow(motion, 100.0)
      }
    }
  >
    children()
  </div>
}

fn follow(motion: gestures.Motion, width: F64) {
  if width > 0.0 {
    focus.move((motion.x - motion.dx) / width, motion.x / width, motion.scale)
  }
}

pub view LaneControls() {
  shows_all = focus.axis == Axis.over(source.days)

  <div class="controls">
    <button
      class="ghost small"
      aria-pressed={focus.hides_unlit_lanes}
      on.click={focus.hide_unlit_lanes(not focus.hides_unlit_lanes)}
    >
      "Lit lanes only"
    </button>
    <button
      class="ghost icon small"
      aria-label="Zoom out"
      disabled={shows_all}
      on.click={focus.zoom(0.5)}
    >
      <Icon name={icons.zoom_out}/>
    </button>
    <button
      class="ghost icon small"
      aria-label="Zoom in"
      disabled={not focus.axis.can_zoom_in()}
      on.click={focus.zoom(2.0)}
    >
      <Icon name={icons.zoom_in}/>
    </button>
    <button class="ghost small" disabled={shows_all} on.click={focus.fit_all_days()}>
      "Fit all days"
    </button>
  </div>
}

view Ruler(ticks: [Minute]) {
  for tick in ticks {
    <span class="tick" class.midnight={tick % day == 0} style.left="{focus.axis.place(tick)}%">
      <span>
        if tick % day == 0 { {words.short_day(tick)} } else { {words.clock(tick)} }
      </span>
    </span>
  }
}
