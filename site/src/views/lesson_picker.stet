import ./planner { AddToEvening }
import ../rules/lessons { Lesson, lesson_of }
import ../state/board

pub view LessonPicker() {
  // A story is only true of the scene as it was written.
  live shown = lesson_of(board.scene_in(:a))

  <div class="lessons" role="group" aria-label="Teaching scenes">
    for lesson in Lesson.all {
      <button
        class="small"
        aria-pressed={@shown == lesson}
        on.click={board.load_as_step(:a, lesson.scene())}
      >
        {lesson.title}
      </button>
    }
  </div>

  <div class="caption">
    // They all take up room, so that the pitch doesn't jump when a drag changes which one shows.
    <div class="stories">
      for lesson in Lesson.all { <p class.shown={@shown == lesson}>{lesson.story}</p> }
      <p class.shown={@shown is none}>
        "This is your own setup. Drag anyone, or touch a step of the working to vary it."
      </p>
    </div>
    <AddToEvening slot={:a}/>
  </div>
}
