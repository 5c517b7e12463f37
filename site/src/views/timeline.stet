// The flights in their aircraft's lanes.
import ../focus
import ../rules/flight { Minute }
import ../rules/period { day }
import ../source
import ../words
import ./lane { AircraftLane }

pub view Timeline() {
  live ticks = focus.axis.ticks(12)

  <div class="ruler"><Ruler ticks={@ticks}/></div>
  <div class="scroller" id="lanes">
    <div class="plot" id="plot">
      for tick in @ticks {
        <div
          class="gridline"
          class.midnight={tick % day == 0}
          style.left="{focus.axis.place(tick)}%"
        ></div>
      }
      <div>
        for lane in source.lanes row_height 34 { <AircraftLane lane={lane}/> }
      </div>
    </div>
  </div>
}

view Ruler(ticks: [Minute]) {
  for tick in ticks {
    <span class="tick" class.midnight={tick % day == 0} style.left="{focus.axis.place(tick)}%">
      if tick % day == 0 { {words.short_day(tick)} } else { {words.clock(tick)} }
    </span>
  }
}
