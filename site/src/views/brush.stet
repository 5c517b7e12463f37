// A surface on which to drag out a period, in whole hours. It covers its parent.
import ../focus
import ../rules/axis { Axis }
import ../rules/flight { Minute }
import ../rules/period { Period, covering, hour }

const click_slack_pixels = 3.0

data Stroke { pointer: Int, x: F64, anchor: Minute, before: Period?, has_moved: Bool = false }

// A click with no drag takes the whole hour or day that it's in, as `click_unit` says.
pub view Brush(axis: Axis, click_unit: Int, on.choose: Period?) {
  var stroke: Stroke? = none

  fn begin(event: PointerEvent) {
    if event.button != 0 { return }
    @stroke = Stroke {
      pointer: event.id,
      x: event.x,
      anchor: minute_under(event, axis),
      before: focus.brushed,
    }
  }

  fn extend(event: PointerEvent) {
    held = copy (@stroke else return)
    if held.pointer != event.id { return }
    if not held.has_moved and (event.x - held.x).abs() <= click_slack_pixels { return }
    @stroke = Stroke { ..held, has_moved: true }
    focus.preview_period(covering(held.anchor, minute_under(event, axis), hour))
  }

  fn finish(event: PointerEvent) {
    if @stroke?.pointer != event.id { return }
    held = @stroke.take() else return
    clicked = covering(held.anchor, held.anchor, click_unit)
    on.choose(if held.has_moved { focus.brushed } else { clicked })
  }

  fn abandon() {
    if @stroke.take() is some(held) { focus.preview_period(held.before) }
  }

  <div
    class="brush"
    tabindex="-1"
    on.pointerdown={begin(event)}
    on.pointermove={extend(event)}
    on.pointerup={finish(event)}
    on.pointercancel={abandon()}
    on.keydown.escape={
      if @stroke is not none { event.stop_propagation() }
      abandon()
    }
  >
    <Band axis={axis}/>
  </div>
}

pub view Band(axis: Axis) {
  if focus.brushed is some(period) and axis.shows(period.start, period.end) {
    <div
      class="band"
      style.left="{max(0.0, axis.place(period.start))}%"
      style.right="{max(0.0, 100.0 - axis.place(period.end))}%"
    ></div>
  }
}

fn minute_under(event: PointerEvent, axis: Axis) -> Minute {
  axis.minute_at(event.x / max(event.width, 1.0))
}
