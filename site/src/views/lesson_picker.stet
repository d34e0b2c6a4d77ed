import ../rules/lessons { Lesson }
import ../state/board

pub view LessonPicker() {
  // A story is only true of the scene as it was written.
  live shown = Lesson.all.first_where(it => it.scene() == board.setup.scene)

  <div class="lessons" role="group" aria-label="Teaching scenes">
    for lesson in Lesson.all {
      <button class="small" aria-pressed={@shown == lesson} on.click={board.load(lesson.scene())}>
        {lesson.title}
      </button>
    }
  </div>
  <p class="story">
    {
      @shown?.story
        else "This is your own setup. Drag anyone, or touch a step of the working to vary it."
    }
  </p>
}
