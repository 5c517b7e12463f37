// The lines along which the traced delay was handed on, from an arrival to a departure.
import ../focus
import ../rules/flight { Flight }
import ../source

// These are in pixels, and match lane.css.
const lane_height = 29
const bar_middle = 10.5

live lane_tops = Map.of(
  List.filled_by(focus.lanes.size, row => row),
  row => (focus.lanes[row].aircraft, row * lane_height),
)

// An airport may have thousands of lines. They're laid out in minutes from the first midnight, so
// that a pan or a zoom changes only the viewBox.
pub view Links() {
  legs = source.week.legs

  <svg
    class="links"
    viewBox="{focus.axis.start - F64(source.days.start)} 0 {focus.axis.length} {focus.lanes.size * lane_height}"
    preserveAspectRatio="none"
    aria-hidden="true"
  >
    for at in focus.heirs {
      if legs[at].split.source is some(parent) {
        <g class="link-{parent.resource.name}">
          <Link from={legs[parent.leg].flight} to={legs[at].flight}/>
        </g>
      }
    }
  </svg>
}

view Link(from: Flight, to: Flight) {
  (x1, y1) = (from.actual.arrival - source.days.start, height_of(from))
  (x2, y2) = (to.actual.departure - source.days.start, height_of(to))
  curve = "M {x1} {y1} C {x2} {y1} {x1} {y2} {x2} {y2}"

  <path class="halo" d={curve}/>
  <path class="line" d={curve}/>
}

fn height_of(flight: Flight) -> F64 { F64(lane_top(flight)) + bar_middle }

// How many pixels down a lit flight's lane begins.
pub fn lane_top(flight: Flight) -> Int {
  @lane_tops.get(flight.aircraft) else panic("every lit flight has a lane")
}
