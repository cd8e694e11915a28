// The keyboard's shortcuts.
import widgets/shortcuts { Command }
import ./player
import ./rules/lesson { Lesson }

pub type Action = back | step | play | start_over | finish

pub const commands: List<Command<Action>> = [
  Command { id: :back, label: "Back", keys: "left" },
  Command { id: :step, label: "Step", keys: "right" },
  Command { id: :play, label: "Play or pause", keys: "p" },
  Command { id: :start_over, label: "Start over", keys: "s" },
  Command { id: :finish, label: "Go to the end", keys: "e" },
]

var listener = shortcuts.Listener()

pub fn press(key: KeyEvent, lesson: Lesson) {
  action = @listener.press(key, commands) else return
  match action {
    :back => player.step_by(lesson, -1)
    :step => player.step_by(lesson, 1)
    :play => player.toggle_playing()
    :start_over => player.start_over()
    :finish => player.go_to(:finished)
  }
}
