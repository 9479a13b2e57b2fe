// Going straight on from an entry to the run, without pressing Enter.
import test_tabs { BrowserTab, css, role }
import ./helpers { Pointer, captions, entry, finales, lane_counts, on_floor, on_lane, open_with }
import ./rules/sketches { the_pair }

with test_tabs

fn open_on_a_tablet() -> BrowserTab { open_with(the_pair(), has_touch: true) }

test "a typed wait counts before a finger drags its push, and is a step of its own" {
  tab = open_on_a_tablet()
  tab.tap("Move")
  tab.type(entry("B"), "1.6")
  Pointer.finger.drag(tab, [on_floor(1150, 900), on_floor(1150, 1000)])
  expect captions(tab) == ["Push", "Push after 1.60 s"] and lane_counts(tab) == ["A 81", "B 42"]
  expect finales(tab) == ["3.28 s", "3.32 s"]
  tab.tap("Undo")
  expect finales(tab) == ["3.28 s", "3.28 s"] and lane_counts(tab) == ["A 81", "B 41"]
  tab.tap("Undo")
  expect captions(tab) == ["Push", "Push"] and tab.is_disabled("Undo")
}

test "a bad wait is refused when a finger goes on to drag its push" {
  tab = open_on_a_tablet()
  tab.tap("Move")
  tab.type(entry("B"), "11")
  Pointer.finger.drag(tab, [on_floor(1150, 900), on_floor(1150, 1000)])
  expect tab.value(entry("B")) == "0.00" and finales(tab) == ["3.28 s", "1.72 s"]
  expect tab.has_text(css("body"), "This isn't valid")
}

test "a typed wait counts before a finger erases another line" {
  tab = open_on_a_tablet()
  tab.tap("Erase")
  Pointer.finger.drag(tab, [on_floor(150, 300)])
  tab.type(entry("B"), "1.6")
  Pointer.finger.drag(tab, [on_floor(1000, 300)])
  expect lane_counts(tab) == ["B 41"] and finales(tab) == ["never falls", "3.28 s"]
  expect tab.is_visible("290 dominoes to spare")
}

test "a typed detour counts before a finger taps another grip" {
  tab = open_on_a_tablet()
  tab.tap("Detour on line B")
  tab.type(role(:field, "Detour"), "20")
  tab.tap("Detour on line A")
  expect lane_counts(tab) == ["A 81", "B 61"] and tab.is_visible("188 dominoes to spare")
  expect tab.texts(css(".lane.selected .letter")) == ["A"]
}

test "a typed wait counts before a finger stretches a clip" {
  tab = open_on_a_tablet()
  tab.type(entry("B"), "1")
  Pointer.finger.press(tab, on_lane(tab, 2, 40.0))
  Pointer.finger.move(tab, on_lane(tab, 2, 80.0))
  Pointer.finger.let_go(tab)
  expect lane_counts(tab) == ["A 81", "B 81"] and finales(tab) == ["3.28 s", "4.28 s"]
  expect tab.is_visible("The towers fall 1.00 s apart")
}
