import ./state/board
import ./views/inspector { Inspector }
import ./views/lesson_picker { LessonPicker }
import ./views/overhead { Overhead }
import ./views/steps { Steps }
import ./views/timeline { Timeline }
import ./views/touchline { Touchline }

view Page() {
  <main class="page light">
    <h1>"Offside from the touchline"</h1>
    <LessonPicker/>
    <div class="bench">
      <div class="stage">
        <div class="pictures">
          <Overhead key={board.setup.loads} height={480.0}/>
          <Touchline scene={board.setup.scene} height={480.0}/>
        </div>
        <Timeline scene={board.setup.scene}/>
        <Inspector
          scene={board.setup.scene}
          piece={board.setup.selected}
          on.change={board.apply(value)}
        />
      </div>
      <Steps scene={board.setup.scene} on.change={board.apply(value)}/>
    </div>
  </main>
}
