// The last chapter, which shows what each method read.
import ../rules/lesson { Lesson }
import ./shading { ShadeLegend, Shading }

pub view Results(lesson: Lesson) {
  <div class="results">
    <ShadeLegend/>
    <div class="shadings">
      for search in lesson.searches key search.method.name { <Shading search={search}/> }
    </div>
  </div>
}
