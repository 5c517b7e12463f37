// A bar that fills its parent, and is divided in proportion to these minutes.
pub view Mix(plane: Int, crew: Int, new: Int) {
  <div class="mix">
    if plane > 0 { <span class="plane" style.flex-grow="{plane}"></span> }
    if crew > 0 { <span class="crew" style.flex-grow="{crew}"></span> }
    if new > 0 { <span class="new" style.flex-grow="{new}"></span> }
  </div>
}

pub view Legend() {
  <ul class="legend" aria-label="Colors">
    <li class="keyed new">"New delay"</li>
    <li class="keyed plane">"From the plane"</li>
    <li class="keyed crew">"From the crew"</li>
  </ul>
}
