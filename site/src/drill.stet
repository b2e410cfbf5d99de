// The drill that's on the page, and the only ways to change it. It's saved in the browser, and
// none of these changes it while a test is running.
import json { Json }
import storage
import extra/undo { History }
import ./activities
import ./rules/fitting { Throw }
import ./rules/lessons { first_scene, sample_throws }
import ./rules/scene { Scene }

data Drill is Json { scene: Scene, throws: List<Throw> }

live saved = storage.slot(
  "drill",
  Drill { scene: first_scene(), throws: sample_throws },
  on.outside_change: follow_other_tab(),
)

var history = History<Drill>.new()

// The scene in the middle of a drag, which is neither saved nor a step to undo.
var draft: Scene? = none

pub live settled = @saved.value.scene
pub live current = @draft else @settled
pub live throws = @saved.value.throws
pub live can_undo = @history.can_undo()
pub live can_redo = @history.can_redo()

// A page that's already open keeps the last drill that it could read, and so has lost nothing.
pub live is_lost = @saved.is_unreadable and @saved.found is none

// Shows a change to the saved scene, in place of any earlier preview, until `settle` or `abandon`.
pub fn preview(make_change: fn(edit Scene)) {
  if activities.is_testing { return }
  @draft = changed(make_change)
  activities.report(:preview_changed)
}

pub fn settle() { record(Drill { scene: @current, throws: @throws }) }

pub fn abandon() {
  if @current != @settled { activities.report(:preview_changed) }
  @draft = none
}

pub fn change(make_change: fn(edit Scene)) {
  record(Drill { scene: changed(make_change), throws: @throws })
}

fn changed(make_change: fn(edit Scene)) -> Scene {
  var scene = @settled
  make_change(edit scene)
  scene
}

pub fn add_throw(throw: Throw) { record(Drill { scene: @current, throws: @throws + [throw] }) }

pub fn remove_throw(index: Size) {
  record(Drill { scene: @current, throws: @throws[..index] + @throws[index + 1..] })
}

pub fn step_back() {
  var drill = copy @saved.value
  if not activities.is_testing and @history.undo(edit drill) { save(drill) }
}

pub fn step_forward() {
  var drill = copy @saved.value
  if not activities.is_testing and @history.redo(edit drill) { save(drill) }
}

fn record(drill: Drill) {
  if activities.is_testing or drill == @saved.value { return abandon() }
  @history.record(@saved.value)
  save(drill)
}

fn save(drill: Drill) {
  @saved.set(drill)
  activities.report(:drill_saved)
  abandon()
}

// The history goes, since Undo would erase the other tab's work.
fn follow_other_tab() {
  @history.clear()
  activities.report(:other_tab_saved)
  abandon()
}
