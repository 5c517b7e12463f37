// A table that has the worst first goes back to its first row whenever it lists something new.
// Otherwise the worst could be above its top edge, with only the scroll bar to show it.
import browser
import ../focus
import ../source

// Draws nothing, and stands beside the table that `selector` finds. A key on that table would also
// take it back to the top, but would lose the order that was chosen for it.
pub view BackToFirstRow(selector: Str, follows_scope: Bool) {
  live scope = if follows_scope { some(focus.scope) } else { none }

  // Every table's rows come from the open week, the turn times and the period. The settings stand
  // for the week, since they're far quicker to compare than its flights. The grouping and the
  // chosen row aren't here, since a table that depends on one is keyed by it.
  task show_first_row {
    restart on source.settings, source.turns, focus.period, @scope

    await next_draw()
    document.element(selector).scroll_top = 0
  }
}
