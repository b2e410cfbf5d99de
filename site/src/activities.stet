// What's under way on the page, and what ends it. A drag, a spray and a test each belong to the
// drill as it was when they began.

// A spray lasts for as long as its result is on show, even once the nozzle is closed.
pub type Activity = drag | spray | test

// A preview leaves a drag going, since that's how a drag shows itself. Any other change ends it,
// since the piece may have gone. The drill can't be previewed or saved here during a test.
pub table Happening | ends: List<Activity> {
  preview_changed   | [:spray]
  drill_saved       | [:drag, :spray]
  other_tab_saved   | [:drag, :spray, :test]
  test_started      | [:drag, :spray]
  truck_parked      | [:drag]
  test_left         | [:drag, :spray, :test]
  piece_put_down    | [:drag]
}

var under_way = Set<Activity>()

pub live is_dragging = @under_way.has(:drag)
pub live has_spray = @under_way.has(:spray)
pub live is_testing = @under_way.has(:test)

pub fn begin(activity: Activity) { _ = @under_way.add(activity) }

pub fn report(happening: Happening) {
  for activity in happening.ends { _ = @under_way.swap_remove(activity) }
}
