// The lesson's three chapters, under the controls that move through them.
import widgets/tabs
import ../player
import ../rules/lesson { Frame, Lesson }
import ./building { Building }
import ./results { Results }
import ./sliding { Sliding }
import ./transport { Transport }

table Chapter | title: Str          | first_frame: Frame {
  tables      | "Build the tables"  | :building(1)
  search      | "Slide the word"    | :searching(1)
  reads       | "See what was read" | :finished
}

table chapter_of(frame: Frame) -> Chapter {
  :building(_)  => :tables
  :searching(_) => :search
  :finished     => :reads
}

pub view Stage(lesson: Lesson) {
  <div class="stage">
    <div class="bar">
      <tabs.Tabs
        id="chapters"
        aria-label="Chapters"
        items={Chapter.all}
        selected={chapter_of(player.frame)}
        on.select={player.go_to(value.first_frame)}
      >
        view label(chapter) { {chapter.title} }
      </tabs.Tabs>
      <Transport lesson={lesson}/>
    </div>
    <tabs.Panel id="chapters">
      match player.frame {
        :building(entries) => <Building lesson={lesson} entries={entries}/>
        :searching(steps) => <Sliding lesson={lesson} steps={steps}/>
        :finished => <Results lesson={lesson}/>
      }
    </tabs.Panel>
  </div>
}
