import test_tabs { BrowserTab, css, open_tab }
import ./helpers {
  Pointer, clip_beats, detour_entry, drag_through, drawn, enter, hold_through, lane_counts, on_lane,
  open_empty_floor, places, tap_with,
}

with test_tabs

fn point_at_beat(tab: BrowserTab, line: Int, beat: F64) {
  Pointer.mouse.move(tab, on_lane(tab, line, beat))
}

fn hold_and_stretch(tab: BrowserTab, line: Int, from: F64, to: F64) {
  point_at_beat(tab, line, from)
  tab.pointer_down()
  point_at_beat(tab, line, to)
}

test "stretching a clip adds real dominoes, and holds its tower back" {
  tab = open_tab("/")
  hold_and_stretch(tab, 2, 62.0, 82.0)
  expect drawn(tab, 2, "standing") == 68
  tab.pointer_up()
  expect clip_beats(tab, 2) == (14, 82) and tab.is_visible("0 of 266 down")
  expect tab.is_visible("Tower 1 · 3.32 s") and tab.value(detour_entry()) == "20"

  tab.click("Undo")
  expect drawn(tab, 2, "standing") == 48 and tab.is_disabled("Undo")
  tab.click("Redo")
  tab.reload()
  expect drawn(tab, 2, "standing") == 68
}

test "stretching an early clip moves the ones that it sets off" {
  tab = open_tab("/")
  hold_and_stretch(tab, 4, 40.0, 45.0)
  tab.pointer_up()
  expect [2, 5, 7].map(line => clip_beats(tab, line)) == [(14, 62), (53, 74), (75, 93)]
}

test "a clip can't be made shorter than its line" {
  tab = open_tab("/")
  hold_and_stretch(tab, 2, 62.0, 20.0)
  tab.pointer_up()
  expect clip_beats(tab, 2) == (14, 62) and tab.is_disabled("Undo")
}

test "Escape calls off a stretch, even if the pointer goes on moving" {
  tab = open_tab("/")
  hold_and_stretch(tab, 2, 62.0, 82.0)
  tab.press("escape")
  point_at_beat(tab, 2, 90.0)
  tab.pointer_up()
  expect drawn(tab, 2, "standing") == 48 and tab.is_disabled("Undo")
}

test "dragging beside the clips scrubs" {
  tab = open_tab("/")
  hold_and_stretch(tab, 1, 40.0, 50.0)
  tab.pointer_up()
  expect tab.texts(css(".clock")) == ["2.00 s"] and tab.is_disabled("Undo")
}

test "the arrow keys and the field set a detour, up to the room that there is" {
  tab = open_tab("/")
  for key in ["right", "right", "right", "left"] { tab.press_in("Detour on line A", key) }
  expect lane_counts(tab)[0] == "A 15"
  enter(tab, detour_entry(), "999")
  expect tab.is_visible("room for {tab.value(detour_entry())}")
  expect tab.value(detour_entry()) == "{drawn(tab, 1, "standing") - 13}"
}

test "a change in another tab is shown, and can't be undone from this one" {
  (tab, other) = (open_tab("/"), open_tab("/"))
  tab.press_in("Detour on line A", "right")
  other.press_in("Detour on line B", "right")
  expect lane_counts(tab)[..2] == ["A 14", "B 49"] and tab.is_disabled("Undo")
}

test "the plan can still be changed when it can't be saved" {
  tab = open_tab("/")
  tab.set_storage_full(true)
  tab.press_in("Detour on line A", "right")
  tab.press_in("Detour on line A", "right")
  expect lane_counts(tab)[0] == "A 15"
}

// Once a line has been erased, the others' names no longer follow their places in the plan.
test "every way to stretch finds its own line, after an earlier one is erased" {
  tab = open_empty_floor()
  for end in [(1000, 1100), (200, 600), (2200, 600)] { drag_through(tab, [(1000, 600), end]) }
  tap_with(tab, "Erase", 1000, 900)
  tap_with(tab, "Tower", 200, 600)
  tap_with(tab, "Tower", 2200, 600)
  expect lane_counts(tab) == ["B 29", "C 45"] and tab.texts(css(".change")) == ["B +16"]
  expect tab.texts(css(".lane[data-line='2'] .proposal")) == ["+16"]

  tab.press_in("Detour on line B", "right")
  expect lane_counts(tab) == ["B 30", "C 45"]
  enter(tab, detour_entry(), "5")
  expect lane_counts(tab) == ["B 34", "C 45"]
  hold_and_stretch(tab, 2, 30.0, 36.0)
  tab.pointer_up()
  expect lane_counts(tab) == ["B 40", "C 45"]
}

test "a line keeps its detour and its grip while its tower is dragged" {
  tab = open_tab("/")
  tab.click("Use these detours")
  tab.focus("Detour on line D")
  room = tab.texts(css(".bar .hint"))
  tab.click("Move")
  hold_through(tab, [(1560, 230), (1460, 230)])
  held = places(tab, 2)
  expect held.size == 71 and tab.texts(css(".piece-list td"))[7..10] == ["71", "45", "26"]
  expect tab.count(css(".fixed")) == 0 and tab.texts(css(".bar .hint")) == room
  tab.pointer_up()
  expect places(tab, 2) == held
}

test "a short line on an empty floor can be stretched a long way, and back" {
  set_time_limit(120s)
  tab = open_empty_floor()
  drag_through(tab, [(1000, 600), (1400, 600)])
  straight = places(tab, 1)
  expect straight.size == 15
  tab.press_in("Detour on line A", "end")
  longest = places(tab, 1)
  expect longest.size >= 15 + 150 and lane_counts(tab) == ["A {longest.size}"]
  for i in 1..longest.size {
    expect longest[i - 1].distance_to(longest[i]).is_near(25.0, 0.6)
  }

  tab.reload()
  expect places(tab, 1) == longest
  tab.press_in("Detour on line A", "home")
  expect places(tab, 1) == straight
  tab.click("Undo")
  expect places(tab, 1) == longest
}

test "the last 200 changes can be undone, and no more" {
  set_time_limit(240s)
  tab = open_empty_floor()
  drag_through(tab, [(200, 600), (1200, 600)])
  expect lane_counts(tab) == ["A 39"]
  tab.focus("Detour on line A")
  for _ in 0..201 { tab.press("right") }

  expect lane_counts(tab) == ["A 240"] and tab.is_visible("108 dominoes to spare")
  for _ in 0..200 { tab.press("ctrl+z") }

  expect lane_counts(tab) == ["A 40"] and tab.is_visible("308 dominoes to spare")
  expect tab.is_disabled("Undo")
}
