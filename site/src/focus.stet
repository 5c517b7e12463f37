// What the analyst is looking at.
import ./choice { Choice }
import ./input/invented { Story }
import ./rules/axis { Axis }
import ./rules/culprits { Blame, blame_airports, blame_reasons }
import ./rules/family { Kin, kin_of }
import ./rules/footprint { Delay, delays_in, kin_in }
import ./rules/framing { frame_days, frame_flight, opening_frame, worst_origin }
import ./rules/groups { Group, rank_groups }
import ./rules/lanes { Lane }
import ./rules/period { Period }
import ./rules/portions { portions_in }
import ./rules/ranking { Scope }
import ./rules/week { Turns }
import ./source

pub table Grouping | title: Str {
  flight           | "Flight"
  reason           | "Reason"
  airport          | "Airport"
}

pub var axis = opening_frame(source.week)

// It's none while the period is the whole week.
pub var brushed: Period? = none
pub live period = @brushed else source.days

pub var scope = Scope.started
pub var grouping = Grouping.flight

live blames: List<Blame>? = match @grouping {
  :flight => none
  :reason => blame_reasons(source.week)
  :airport => blame_airports(source.week)
}

// The ranking by reason or by airport. It's empty while the ranking is by flight.
pub live groups: List<Group> = if @blames is some(blames) {
  rank_groups(portions_in(source.week, @period, @scope), blames)
} else {
  []
}

// What's being traced.
pub var choice = opening_choice()

// The position of the flight that's being traced.
pub live chosen_flight: Size? = if @choice is some(:flight(at)) { at } else { none }

pub live chosen_group: Group? = if @choice is some(:group(culprit)) {
  @groups.first_where(it => it.culprit == culprit)
} else {
  none
}

pub live delays: List<Delay> = if @chosen_group is some(group) {
  delays_in(group.portions)
} else {
  []
}

// The leg to keep in view: the chosen flight's, or the chosen group's largest delay.
pub live anchor: Size? = if @chosen_flight is some(at) { at } else { @delays.first()?.origin }

// How each leg is related to what's chosen. It's empty while nothing is.
pub live kin: List<Kin> = if @chosen_flight is some(at) and at < source.week.legs.size {
  kin_of(source.week, at)
} else if @chosen_group is some(group) {
  kin_in(source.week, group.portions)
} else {
  []
}

// The positions of the legs that are lit.
pub live family = List.filled_by(@kin.size, at => at).filter(at => @kin[at] != :stranger)

// The lit legs that inherited what's being traced. A group's delay may have inherited other
// minutes.
pub live heirs = @family.filter(at => @chosen_flight is not none or @kin[at] == :descendant)

// In a large fleet, a delay's lanes may be too far apart to see together.
pub var hides_unlit_lanes = false

pub live lanes: List<Lane> = if @hides_unlit_lanes and not @kin.is_empty() {
  source.lanes.filter(lane => lane.legs.any(at => @kin[at] != :stranger))
} else {
  source.lanes
}

pub fn open_story(story: Story) {
  source.open_story(story)
  start_over()
}

pub fn open_pasted(text: Str) {
  source.open_pasted(text)
  start_over()
}

pub fn reopen_pasted() {
  source.reopen_pasted()
  start_over()
}

fn start_over() {
  @brushed = none
  @axis = opening_frame(source.week)
  @choice = opening_choice()
}

// A week opens with its worst delay lit up.
fn opening_choice() -> Choice? { worst_origin(source.week).map(at => Choice.flight(at)) }

pub fn stop_tracing() { @choice = none }

pub fn choose_flight(leg: Size) { @choice = Choice.flight(leg) }

pub fn move(from: F64, to: F64, scale: F64) { @axis = @axis.moved(from, to, scale, source.days) }

// Zooms about the anchor if that's in view, and otherwise about the middle.
pub fn zoom(scale: F64) {
  place = @anchor.map(at => @axis.place(source.week.legs[at].flight.actual.departure))
  pivot = if place is some(percent) and 0.0 <= percent <= 100.0 { percent / 100.0 } else { 0.5 }
  move(pivot, pivot, scale)
}

pub fn fit_all_days() { @axis = Axis.over(source.days) }

pub fn hide_unlit_lanes(hides: Bool) { @hides_unlit_lanes = hides }

pub fn set_scope(wanted: Scope) {
  @scope = wanted
  follow_or_drop_group()
}

pub fn set_turns(wanted: Turns) {
  source.set_turns(wanted)
  follow_or_drop_group()
}

pub fn group_by(wanted: Grouping) {
  if wanted != @grouping and @choice is some(:group(_)) { stop_tracing() }
  @grouping = wanted
}

// Shows a period that a drag is passing through. A chosen group outlasts it, even if it isn't in
// that period's ranking.
pub fn preview_period(wanted: Period?) { @brushed = wanted }

// Settles on a period, without taking the lanes there.
pub fn choose_period(wanted: Period?) {
  @brushed = wanted
  follow_or_drop_group()
}

pub fn clear_period() { choose_period(none) }

// Settles on a period and takes the lanes there, which ends a trace that's left behind.
pub fn go_to_period(wanted: Period?) {
  @brushed = wanted
  @axis = frame_days(source.week, @period)
  follow_or_drop_group()
  drop_flight_left_behind()
}

// Keeps a chosen group's largest delay in view, or drops the group if it has left the ranking.
fn follow_or_drop_group() {
  if @choice is not some(:group(_)) { return }
  at = @anchor else return stop_tracing()
  @axis = frame_flight(source.week, source.week.legs[at].flight, @axis)
}

// A trace that's wholly out of view would dim every flight that's in it.
fn drop_flight_left_behind() {
  if @chosen_flight is none { return }
  lit_times = @family.map(at => source.week.legs[at].flight.actual)
  if not lit_times.any(it => @axis.shows(it.departure, it.arrival)) { stop_tracing() }
}

// Chooses a flight or a group from outside the timeline, which then has to bring it into view.
pub fn go_to(wanted: Choice) {
  @choice = wanted
  flight = source.week.legs[@anchor else return].flight
  @axis = frame_flight(source.week, flight, @axis)
  Window.reveal_row("lanes", flight.aircraft)
}
