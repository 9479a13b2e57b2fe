// Several fingers on the screen at once.
import test_tabs { BrowserTab, css }
import ./helpers { Place, Pointer, lane_counts, on_floor, open_with }
import ./rules/examples { Example }
import ./rules/supplies { Supplies }

with test_tabs

fn open_three_towers() -> BrowserTab {
  open_with(Example.three_towers.plan(Supplies {}), has_touch: true)
}

fn put_down(tab: BrowserTab, finger: Int, at: Place) {
  tab.finger_down(at.target, at.x, at.y, finger: finger)
}

test "three fingers change nothing, and one alone works again afterward" {
  set_time_limit(120s)
  tab = open_three_towers()
  tab.tap(each("Erase", "Tower"))
  places = [on_floor(1000, 610), on_floor(1200, 850), on_floor(1100, 240)]

  // A finger's number puts it down, and its negative lifts it.
  for steps in [
    [1, 2, 3, -1, -2, -3],
    [1, 2, 3, -1, -3, -2],
    [1, 2, 3, -2, -1, -3],
    [1, 2, 3, -2, -3, -1],
    [1, 2, 3, -3, -1, -2],
    [1, 2, 3, -3, -2, -1],
    [1, 2, -2, 3, -3, -1],
    [1, 2, -1, 3, -2, -3],
  ] {
    for step in steps {
      if step > 0 { put_down(tab, step, places[step - 1]) } else { tab.finger_up(finger: -step) }
    }

    expect lane_counts(tab).size == 7 and tab.is_visible("104 dominoes to spare")
    expect tab.is_disabled("Undo")
  }

  tab.tap("Erase")
  Pointer.finger.drag(tab, [places[2]])
  expect not lane_counts(tab).has("B 48") and tab.is_visible("152 dominoes to spare")
}
