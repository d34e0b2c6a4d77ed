import widgets/tabs
import widgets/toasts
import ./state/board
import ./state/keeping
import ./state/keys
import ./state/screens
import ./state/sharing { BrowserCopier, Copier }
import ./views/compare { Compare }
import ./views/explore { Explore }
import ./views/masthead { Masthead }
import ./views/planner { Planner }
import ./views/quiz_room { QuizRoom }

with Copier = BrowserCopier {}

// An imported file's tasks run first, so keeping.stet has brought back the kept work by now.
task start { sharing.open_link() }

view Page() {
  <main class="page light" on.pointerdown={board.begin_gesture()} on.keydown={keys.hear(event)}>
    <Masthead/>
    <tabs.Panel id="screens" class="stage">
      match screens.current {
        :explore => <Explore/>
        :compare => <Compare/>
        :quiz => <QuizRoom/>
        :evening => <Planner/>
      }
    </tabs.Panel>
    <toasts.ToastList/>
  </main>
}
