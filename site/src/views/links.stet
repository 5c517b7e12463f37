// The lines along which the traced delay was handed on, from an arrival to a departure.
import ../focus
import ../rules/flight { Flight }
import ../source

// These are in pixels, and match lane.css.
const lane_height = 29
const bar_middle = 10.5

pub view Links() {
  legs = source.week.legs

  <svg
    class="links"
    viewBox="0 0 100 {focus.lanes.size * lane_height}"
    preserveAspectRatio="none"
    aria-hidden="true"
  >
    for at in focus.heirs {
      if legs[at].split.source is some(parent) {
        <g class="link-{parent.resource.name}">
          <Link from={legs[parent.leg].flight} to={legs[at].flight}/>
        </g>
      }
    }
  </svg>
}

view Link(from: Flight, to: Flight) {
  (x1, y1) = (focus.axis.place(from.actual.arrival), height_of(from))
  (x2, y2) = (focus.axis.place(to.actual.departure), height_of(to))
  curve = "M {x1} {y1} C {x2} {y1} {x1} {y2} {x2} {y2}"

  <path class="halo" d={curve}/>
  <path class="line" d={curve}/>
}

fn height_of(flight: Flight) -> F64 { F64(lane_top(flight)) + bar_middle }

// How many pixels down a lit flight's lane begins.
pub fn lane_top(flight: Flight) -> Int {
  row = focus.lanes.find_where(lane => lane.aircraft == flight.aircraft)
    else panic("every lit flight has a lane")
  row * lane_height
}
