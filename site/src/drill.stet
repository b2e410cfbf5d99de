// The scene that's on the page, and the only ways to change it.
import ./rules/lessons
import ./rules/scene { Scene }

// `current` runs ahead of `settled` while something is being dragged.
var settled = lessons.first_scene()
pub var current = lessons.first_scene()

// Shows a change that's still under way. It ends with `settle` or `abandon`.
pub fn preview(make_change: fn(edit Scene)) { make_change(edit @current) }

pub fn settle() { @settled = @current }

pub fn abandon() { @current = @settled }

pub fn change(make_change: fn(edit Scene)) {
  preview(make_change)
  settle()
}
