// The controls that move through a lesson.
import icons { Icon }
import ../player { Speed }
import ../rules/lesson { Frame, Lesson }

pub view Transport(lesson: Lesson) {
  live is_at_start = player.frame == :building(1)
  live is_at_end = player.frame == :finished

  task play {
    // It waits while someone reads why a position was skipped.
    run while player.is_playing and player.pointed is none
    restart on player.speed

    loop {
      await sleep(player.frame_time)
      player.play_next_frame(lesson)
    }
  }

  <div class="transport" role="group" aria-label="Playback">
    <div class="buttons">
      <button
        class="icon ghost"
        aria-label="Start over"
        data-tip="Start over"
        disabled={@is_at_start}
        on.click={player.start_over()}
      >
        <Icon name={icons.rotate_ccw}/>
      </button>
      <button disabled={@is_at_start} on.click={player.step_by(lesson, -1)}>
        <Icon name={icons.chevron_left}/>"Back"
      </button>
      <button class="primary" on.click={player.toggle_playing()}>
        <Icon name={if player.is_playing { icons.pause } else { icons.play }}/>
        if player.is_playing { "Pause" } else if @is_at_end { "Replay" } else { "Play" }
      </button>
      <button disabled={@is_at_end} on.click={player.step_by(lesson, 1)}>
        "Step"<Icon name={icons.chevron_right}/>
      </button>
    </div>
    <input
      type="range"
      aria-label="Progress"
      aria-valuetext={progress(lesson, player.frame)}
      min="0"
      max={lesson.index_of(:finished)}
      value={lesson.index_of(player.frame)}
      on.input={player.go_to(lesson.frame_at(value))}
    />
    <span class="progress" style.width="{longest_label(lesson)}ch">
      {progress(lesson, player.frame)}
    </span>
    <select aria-label="Speed" value={player.speed} on.change={player.set_speed(value)}>
      for speed in Speed.all { <option value={speed.name}>{speed.label}</option> }
    </select>
  </div>
}

fn progress(lesson: Lesson, frame: Frame) -> Text {
  match frame {
    :building(entries) => "Entry {entries} of {lesson.most_entries()}"
    :searching(number) => "Step {number.with_commas()} of {lesson.most_steps().with_commas()}"
    :finished => "Finished"
  }
}

// A label that grew would resize the slider while it's being dragged.
fn longest_label(lesson: Lesson) -> Int {
  last_entry = progress(lesson, :building(lesson.most_entries()))
  last_step = progress(lesson, :searching(lesson.most_steps()))
  max(last_entry.size, last_step.size)
}
