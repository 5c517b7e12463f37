// The buttons that start and stop a trace.
import icons { Icon }
import ../choice { Choice }
import ../focus
import ../source

// Makes the table row that it's in trace a flight or a group. A group's name is a whole note or
// airport, of any length, so it may wrap even inside a word.
pub view TraceButton(choice: Choice, name: Str) {
  <button
    class="plain row-link"
    class.wraps={choice is :group(_)}
    aria-label="Trace {name}"
    aria-current={if focus.choice == choice { some("true") } else { none }}
    on.click={focus.go_to(choice)}
  >
    {name}
  </button>
}

pub view FlightLink(at: Size) {
  <button class="link" on.click={focus.go_to(:flight(at))}>
    {source.week.legs[at].flight.number}
  </button>
}

pub view StopButton() {
  <button class="ghost icon small" aria-label="Stop tracing" on.click={focus.stop_tracing()}>
    <Icon name={icons.x}/>
  </button>
}
