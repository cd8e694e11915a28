// The second chapter, in which the three searches run side by side.
import ../player
import ../rules/lesson { Lesson }
import ./lane { Lane }
import ./tape { TapeLegend }

const column_pixels = 30
const fewest_columns = 16
const most_columns = 44

pub view Sliding(lesson: Lesson, step_number: Int) {
  var window_width = Window.size().0

  // On a narrow screen the tiles shrink, so that the whole word still fits.
  live columns =
    max((@window_width / column_pixels).clamp(fewest_columns, most_columns), lesson.word.size + 6)

  // The word has to arrive well before the next frame.
  live glide_ms = if player.is_playing { min(player.frame_time.ms() / 2, 300) } else { 300 }

  task follow_width {
    loop {
      await Window.wait_for(["resize"])
      @window_width = Window.size().0
    }
  }

  <div class="stack" style.--gap="0.5rem" style.--glide="{@glide_ms}ms">
    <TapeLegend/>
    for search in lesson.searches key search.method.name {
      <Lane search={search} step_number={step_number} columns={@columns}/>
    }
  </div>
}
