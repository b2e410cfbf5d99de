import icons { Icon }
import ../drill
import ../held
import ../rules/lessons { Lesson }

pub view Toolbar() {
  fn pick(lesson: Lesson) {
    held.let_go()
    drill.change(it => lesson.set_up(edit it))
  }

  <div class="row end">
    <div class="segmented lessons" role="group" aria-label="Lessons">
      for lesson in Lesson.all {
        <button aria-pressed={lesson.is_set_up(drill.current)} on.click={pick(lesson)}>
          {lesson.title}
        </button>
      }
    </div>
    <button
      class="ghost icon"
      aria-label="Undo"
      data-tip="Undo"
      disabled={not drill.can_undo}
      on.click={drill.step_back()}
    >
      <Icon name={icons.undo_2}/>
    </button>
    <button
      class="ghost icon"
      aria-label="Redo"
      data-tip="Redo"
      disabled={not drill.can_redo}
      on.click={drill.step_forward()}
    >
      <Icon name={icons.redo_2}/>
    </button>
  </div>
}
