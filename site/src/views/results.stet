// The last chapter, which shows what each method read.
import ../rules/lesson { Lesson }
import ./attempt_lists { AttemptLists }
import ./routes { Routes }
import ./scoreboard { Scoreboard }
import ./shading { ShadeLegend, Shading }

pub view Results(lesson: Lesson) {
  <div class="results">
    <div class="summary">
      <Scoreboard lesson={lesson}/>
      <Routes lesson={lesson}/>
    </div>
    <ShadeLegend/>
    <div class="shadings">
      for search in lesson.searches key search.method.name { <Shading search={search}/> }
    </div>
    <AttemptLists lesson={lesson}/>
  </div>
}
