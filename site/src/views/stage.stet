// The lesson's three chapters, under the controls that move through them.
import browser
import widgets/tabs
import ../player
import ../rules/lesson { Frame, Lesson }
import ./building { Building }
import ./results { Results }
import ./sliding { Sliding }
import ./transport { Transport }

pub table Chapter | title: Str          | first_frame: Frame {
  tables          | "Build the tables"  | :building(1)
  search          | "Slide the word"    | :searching(1)
  reads           | "See what was read" | :finished
}

table chapter_of(frame: Frame) -> Chapter {
  :building(_)  => :tables
  :searching(_) => :search
  :finished     => :reads
}

// Otherwise the arrow keys would go on changing chapters, when someone means to step through one.
// The focus scrolls the page, so it mustn't move before the click, or a tap would miss its tab.
action focus_stage(click: browser.PointerEvent) {
  restart if running

  is_from_keyboard = click.detail == 0
  if is_from_keyboard { return }

  // A tab takes the focus as it's selected, so this waits until that's over.
  _ = await Window.next_frame()
  Window.focus("stage")
}

// This holds the stage and everything after it. However short those are, it lets the page scroll
// until the bar is at the top. Otherwise the browser would scroll back as a short chapter opened,
// or drop its scrollbar, and the bar's buttons would move from under the pointer.
pub view ScrollRoom(children: view()) {
  <div class="scroll-room">children()</div>
}

pub view Stage(lesson: Lesson) {
  <div class="stage" id="stage" tabindex="-1">
    <div class="bar">
      <tabs.Tabs
        id="chapters"
        aria-label="Chapters"
        items={Chapter.all}
        selected={chapter_of(player.frame)}
        on.select={player.go_to(value.first_frame)}
        // A tab's click only reaches this element on its way down.
        on.mount={element.on_click(click => focus_stage(click), capture: true)}
      >
        view label(chapter) { {chapter.title} }
      </tabs.Tabs>
      <Transport lesson={lesson}/>
    </div>
    <tabs.Panel id="chapters">
      match player.frame {
        :building(entries) => <Building lesson={lesson} entries={entries}/>
        :searching(step_number) => <Sliding lesson={lesson} step_number={step_number}/>
        :finished => <Results lesson={lesson}/>
      }
    </tabs.Panel>
  </div>
}
