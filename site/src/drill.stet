// The scene that's on the page, and the only ways to change it.
import ./rules/lessons
import ./rules/scene { Scene }

pub var current = lessons.first_scene()

pub fn change(make_change: fn(edit Scene)) { make_change(edit @current) }
