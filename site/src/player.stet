// Where we are in the lesson, and whether it's playing.
import ./rules/lesson { Frame, Lesson }

// A table's entry takes longer to read than a comparison does.
pub table Speed | label: Str | per_entry: Duration | per_step: Duration {
  slow          | "Slow"     | 5s                  | 2s
  normal        | "Normal"   | 2s                  | 800ms
  fast          | "Fast"     | 500ms               | 200ms
  fastest       | "Fastest"  | 100ms               | 25ms
}

pub var frame = Frame.building(1)
pub var is_playing = false
pub var speed = Speed.normal

pub live frame_time = if @frame is :building(_) { @speed.per_entry } else { @speed.per_step }

// Any move by hand stops the playing.
pub fn go_to(wanted: Frame) {
  @frame = wanted
  @is_playing = false
}

pub fn rewind() { go_to(:building(1)) }

pub fn step_by(lesson: Lesson, distance: Int) {
  go_to(lesson.frame_at(max(lesson.index_of(@frame) + distance, 0)))
}

pub fn play_next_frame(lesson: Lesson) {
  step_by(lesson, 1)
  @is_playing = @frame != :finished
}

pub fn toggle_playing() {
  if @frame == :finished { go_to(:searching(1)) }
  @is_playing = not @is_playing
}

pub fn set_speed(chosen: Speed) { @speed = chosen }
