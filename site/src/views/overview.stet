// The whole passage as one line: how far the search has got, what it has found, and what's in view.
import ../rules/camera
import ../rules/replay { Snapshot }
import ../rules/search { Search }
import ../words/methods

pub view Overview(search: Search, now: Snapshot, left: Int, columns: Int, on.pan: Int) {
  size = search.text.size
  last_left = camera.last_left_edge(size, columns)

  <div class="overview" style.--in-view="{100 * columns / (size + 1)}%">
    <svg viewBox="0 0 {size} 8" preserveAspectRatio="none" aria-hidden="true">
      <rect class="ahead" y="3" width={size} height="2"/>
      <rect
        class="covered"
        y="3"
        width={if now.is_done { size } else { now.latest.start }}
        height="2"
      />
      <path class="found" d={now.matches.map(start => "M{start} 4h{search.word.size}").join("")}/>
      if last_left > 0 {
        <rect class="in-view" x={left} y="-1" width={min(columns, size - left)} height="10"/>
      }
    </svg>
    if last_left > 0 {
      <input
        type="range"
        aria-label="Scroll {methods.title(search.method)}"
        min="0"
        max={last_left}
        value={left}
        on.keydown.left={event.stop_propagation()}
        on.keydown.right={event.stop_propagation()}
        on.input={on.pan(value)}
      />
    }
  </div>
}
