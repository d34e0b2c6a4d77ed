import ./rules/lessons { Lesson }
import ./views/overhead { Overhead }

var lesson = Lesson.miles_off

view Page() {
  <main class="page light">
    <h1>"Offside from the touchline"</h1>
    <div class="row">
      for choice in Lesson.all {
        <button aria-pressed={choice == @lesson} on.click={@lesson = choice}>{choice.title}</button>
      }
    </div>
    <div class="pictures"><Overhead scene={@lesson.scene()} height={440.0}/></div>
  </main>
}
