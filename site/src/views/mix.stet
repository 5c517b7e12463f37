import ../rules/totals { Totals }

// A bar that fills its parent, and is divided in proportion to these minutes.
pub view Mix(plane: Int, crew: Int, new: Int) {
  <div class="mix">
    if plane > 0 { <span class="plane" style.flex-grow="{plane}"></span> }
    if crew > 0 { <span class="crew" style.flex-grow="{crew}"></span> }
    if new > 0 { <span class="new" style.flex-grow="{new}"></span> }
  </div>
}

pub view Legend() {
  <ul class="legend" aria-label="Colors">
    <li class="keyed new">"New delay"</li>
    <li class="keyed plane">"Inherited via plane"</li>
    <li class="keyed crew">"Inherited via crew"</li>
  </ul>
}

// A delay's parts as a bar and as figures. The absorbed minutes stand apart, since they're the
// delay that didn't happen.
pub view Breakdown(totals: Totals) {
  <div class="meter"><Mix plane={totals.by_plane} crew={totals.by_crew} new={totals.new}/></div>
  <dl class="figures">
    <div><dt class="keyed plane">"Via plane"</dt><dd>{totals.by_plane.with_commas()}</dd></div>
    <div><dt class="keyed crew">"Via crew"</dt><dd>{totals.by_crew.with_commas()}</dd></div>
    <div><dt class="keyed new">"New"</dt><dd>{totals.new.with_commas()}</dd></div>
    <div class="apart">
      <dt class="keyed absorbed">"Absorbed"</dt><dd>{totals.absorbed.with_commas()}</dd>
    </div>
  </dl>
}
