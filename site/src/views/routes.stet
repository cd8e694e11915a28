// A chart of which position each method read at each step.
import ../rules/lesson { Lesson }
import ../rules/search { Search }
import ../rules/summary
import ../words/methods

pub view Routes(lesson: Lesson) {
  last_position = lesson.text.size - 1

  <section class="panel stack">
    <hgroup>
      <h2>"Three routes through the passage"</h2>
      <p>"A steeper line is a quicker search, and a dip is a step backward."</p>
    </hgroup>
    <div class="chart">
      <div class="axis up">
        <span>"0"</span>"Position read"<span>{last_position.with_commas()}</span>
      </div>
      <svg
        viewBox="1 {-last_position} {max(lesson.most_steps() - 1, 1)} {max(last_position, 1)}"
        preserveAspectRatio="none"
        role="img"
        aria-label="The position that each method read at each step"
      >
        for search in lesson.searches key search.method.name {
          <polyline
            class="method-{search.method.name}"
            points={points(search)}
            transform="scale(1 -1)"
          />
        }
      </svg>
      <ul>
        for search in lesson.searches key search.method.name {
          <li class="method-{search.method.name}">{methods.title(search.method)}</li>
        }
      </ul>
      <div class="axis along">
        <span>"1"</span>"Step"<span>{lesson.most_steps().with_commas()}</span>
      </div>
    </div>
  </section>
}

fn points(search: Search) -> Text {
  summary.route(search).map(((number, position)) => "{number},{position}").join(" ")
}
