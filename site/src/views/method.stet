// How the minutes are worked out, and the two assumptions that the analyst can change.
import icons { Icon }
import widgets/dialog
import widgets/menus
import ../focus
import ../rules/week { TurnMinutes, Turns }
import ../source

pub view TurnsButton() {
  <menus.Popover class="ghost" popup_label="Shortest turns">
    view label() { <Icon name={icons.timer}/> "Turn times" }
    <TurnsForm/>
  </menus.Popover>
}

view TurnsForm() {
  var plane: TurnMinutes? = source.turns.plane
  var crew: TurnMinutes? = source.turns.crew

  fn apply() {
    focus.set_turns(Turns { plane: @plane else return, crew: @crew else return })
    menus.close_popover()
  }

  <form on.submit={apply()}>
    <p>
      "The fewest minutes from one arrival to the next departure. Any more ground time can absorb a delay."
    </p>
    <label>"A plane needs" <input inputmode="numeric" required value={edit @plane}/></label>
    <label>"A crew needs" <input inputmode="numeric" required value={edit @crew}/></label>
    <footer><button class="primary">"Apply"</button></footer>
  </form>
}

pub view MethodButton() {
  var is_open = false

  <button class="ghost" on.click={@is_open = true}><Icon name={icons.info}/>"How it works"</button>
  if @is_open {
    <dialog.Dialog class="method" aria-label="How it works" on.close={@is_open = false}>
      <h2 tabindex="-1" autofocus>"How it works"</h2>
      <Definitions/>
      <p class="muted">
        "Drag the lanes to pan them, and pinch or hold Ctrl and scroll to zoom. Drag along their ruler to choose a few hours."
      </p>
      <footer><button on.click={@is_open = false}>"Close"</button></footer>
    </dialog.Dialog>
  }
}

view Definitions() {
  <dl>
    <dt>"Ready"</dt>
    <dd>
      "A plane is ready {source.turns.plane} minutes after it arrives, and a crew after {source.turns.crew}, or sooner if the timetable planned a shorter turn."
    </dd>
    <dt>"Several crews"</dt>
    <dd>
      "Write them in one cell, in any order, as X/Y or X+Y. A crew's own name therefore can't have a slash or a plus in it, and N/A still means no crew. Each is followed from its own last flight, whoever it flies with."
    </dd>
    <dt>"Inherited"</dt>
    <dd>
      "The minutes that a departure waited for a plane or a crew that arrived late. If more than one did, the minutes count once, for whichever was ready last."
    </dd>
    <dt>"New"</dt>
    <dd>"The rest of the departure's delay."</dd>
    <dt>"Absorbed"</dt>
    <dd>
      "How late the plane or a crew arrived, whichever was worst, less the lateness that held the flight up. It's the delay that the ground time saved."
    </dd>
    <dt>"Original delay"</dt>
    <dd>
      "A flight's new minutes, and any that it lost en route. When only part of a late arrival is passed on, each original delay in it shrinks in proportion."
    </dd>
    <dt>"Minutes caused"</dt>
    <dd>
      "The flight's own new minutes at the gate, plus its knock-on: its share of every later departure's delay."
    </dd>
    <dt>"Period"</dt>
    <dd>"A flight belongs to the hour in which it was due to leave."</dd>
    <dt>"By reason"</dt>
    <dd>
      "Minutes go under the note of the flight on which they started, at the gate or en route. Case and spacing don't tell two reasons apart, and a blank, a dash or N/A is “No reason given”."
    </dd>
    <dt>"By airport"</dt>
    <dd>
      "An airport has the minutes that started at its gates. Those lost en route go in a row such as “En route to AMS”. If a flight lost both kinds, each later flight's share divides as the two were lost, to the nearest minute."
    </dd>
    <dt>"Delays and flights hit"</dt>
    <dd>
      "A row's delays are the flights on which its minutes started. Each flight that its knock-on hit counts once. The three rankings add up to the same minutes, and each can be downloaded."
    </dd>
    <dt>"Tracing a row"</dt>
    <dd>
      "Choose a reason or an airport to light the flights that its minutes started on, passed through or fell on, and to see its part of each hour. It follows the period and the turn times until it leaves the ranking."
    </dd>
  </dl>
}
