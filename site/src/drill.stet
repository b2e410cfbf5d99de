// The drill that's on the page, and the only ways to change it. It's saved in the browser.
import json { Json }
import storage
import extra/undo { History }
import ./rules/fitting { Throw }
import ./rules/lessons { first_scene, sample_throws }
import ./rules/scene { Scene }

data Drill is Json { scene: Scene, throws: List<Throw> }

live saved = storage.slot(
  "drill",
  Drill { scene: first_scene(), throws: sample_throws },
  on.outside_change: follow_other_tab(),
)

var history = History<Drill>.new()

// The scene in the middle of a drag, which is neither saved nor a step to undo.
var draft: Scene? = none

// While the drill is locked, nothing on this page can change it.
pub var is_locked = false

// This counts the changes, so that a drag can tell when the ground has changed under it. Locking
// and unlocking count too.
pub var revision = 0

// This counts the times that a preview has moved what's on show, or put it back.
var draft_moves = 0

// This moves on whenever the drill that's on show does, saved or not, and never comes back.
pub live edition = @revision + @draft_moves

pub live settled = @saved.value.scene
pub live current = @draft else @settled
pub live throws = @saved.value.throws
pub live can_undo = @history.can_undo()
pub live can_redo = @history.can_redo()

// A page that's already open keeps the last drill that it could read, and so has lost nothing.
pub live is_lost = @saved.is_unreadable and @saved.found is none

// Shows a change to the saved scene, in place of any earlier preview, until `settle` or `abandon`.
pub fn preview(make_change: fn(edit Scene)) {
  if @is_locked { return }
  @draft = changed(make_change)
  @draft_moves += 1
}

pub fn settle() { record(Drill { scene: @current, throws: @throws }) }

pub fn abandon() {
  if @current != @settled { @draft_moves += 1 }
  @draft = none
}

pub fn change(make_change: fn(edit Scene)) {
  record(Drill { scene: changed(make_change), throws: @throws })
}

fn changed(make_change: fn(edit Scene)) -> Scene {
  var scene = @settled
  make_change(edit scene)
  scene
}

pub fn add_throw(throw: Throw) { record(Drill { scene: @current, throws: @throws + [throw] }) }

pub fn remove_throw(index: Size) {
  record(Drill { scene: @current, throws: @throws[..index] + @throws[index + 1..] })
}

pub fn step_back() {
  var drill = copy @saved.value
  if not @is_locked and @history.undo(edit drill) { save(drill) }
}

pub fn step_forward() {
  var drill = copy @saved.value
  if not @is_locked and @history.redo(edit drill) { save(drill) }
}

pub fn lock() {
  @is_locked = true
  @revision += 1
  abandon()
}

pub fn unlock() {
  @is_locked = false
  @revision += 1
}

fn record(drill: Drill) {
  if @is_locked or drill == @saved.value { return abandon() }
  @history.record(@saved.value)
  save(drill)
}

fn save(drill: Drill) {
  @saved.set(drill)
  @revision += 1
  abandon()
}

// The history goes, since Undo would erase the other tab's work.
fn follow_other_tab() {
  @history.clear()
  unlock()
  abandon()
}
