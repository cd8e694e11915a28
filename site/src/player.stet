// Where we are in the lesson, whether it's playing, and what's being pointed at.
import ./rules/lesson { Frame, Lesson }
import ./rules/search { Search }
import ./rules/tables { Method }
import ./rules/verdicts { Skip, skip_at }

// A table's entry takes longer to read than a comparison does.
pub table Speed | label: Str | per_entry: Duration | per_step: Duration {
  slow          | "Slow"     | 5s                  | 2s
  normal        | "Normal"   | 2s                  | 800ms
  fast          | "Fast"     | 500ms               | 200ms
  fastest       | "Fastest"  | 100ms               | 25ms
}

// A position in the passage, as one method saw it.
pub data Spot { method: Method, position: Int }

pub const default_speed = Speed.normal

pub var frame = Frame.building(1)
pub var is_playing = false
pub var speed = default_speed
var hovered: Spot? = none
var pinned: Spot? = none

pub live pointed = if @hovered is none { @pinned } else { @hovered }
pub live is_pinned = @pinned is not none and @pointed == @pinned
pub live frame_time = if @frame is :building(_) { @speed.per_entry } else { @speed.per_step }

// Any move by hand stops the playing.
pub fn go_to(wanted: Frame) {
  @frame = wanted
  @is_playing = false
  @hovered = none
  @pinned = none
}

// This only moves through the lesson. setup.stet says what starts over when the lesson changes.
pub fn start_over() { go_to(:building(1)) }

pub fn step_by(lesson: Lesson, distance: Int) { go_to(lesson.frame_from(@frame, distance)) }

pub fn play_next_frame(lesson: Lesson) {
  step_by(lesson, 1)
  @is_playing = @frame != :finished
}

pub fn toggle_playing() {
  was_playing = @is_playing
  go_to(if @frame == :finished { :searching(1) } else { @frame })
  @is_playing = not was_playing
}

pub fn set_speed(chosen: Speed) { @speed = chosen }

pub fn position_pointed_in(method: Method) -> Int? {
  spot = try @pointed
  if spot.method == method { spot.position } else { none }
}

pub fn has_pin_in(method: Method) -> Bool { @pinned?.method == method }

pub fn skip_pointed_in(search: Search) -> Skip? {
  skip_at(search, try position_pointed_in(search.method))
}

pub fn hover(spot: Spot?) { @hovered = spot }

// A click, a tap or the keyboard's focus keeps a position pointed at.
pub fn pin(spot: Spot) {
  go_to(@frame)
  @pinned = spot
}

pub fn unpin() { @pinned = none }
