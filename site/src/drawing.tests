import test_tabs { css, open_tab, wait }
import ./helpers {
  drag_through, drawn, hold_through, lane_counts, open_empty_floor, places, point_at, start_over,
  tap_with,
}

with test_tabs

test "a run is drawn from nothing, with a fork and two towers" {
  tab = open_empty_floor()
  expect tab.is_visible("No towers yet") and tab.is_disabled("Topple")
  drag_through(tab, [(200, 600), (1200, 600)])
  expect lane_counts(tab) == ["A 39"] and tab.is_visible("0 of 41 down")

  // The fork takes the place of one domino.
  drag_through(tab, [(700, 600), (700, 1100)])
  expect lane_counts(tab) == ["A 19", "B 19", "C 19"] and tab.is_visible("0 of 61 down")
  tap_with(tab, "Tower", 1200, 600)
  expect tab.is_visible("One tower falls")
  tap_with(tab, "Tower", 700, 1100)
  expect tab.is_visible("Both towers fall together!")
  expect tab.texts(css(".finale li")) == ["Tower 1 1.52 s", "Tower 2 1.52 s"]
}

test "a line that nothing would topple is marked, until it's joined on" {
  tab = open_empty_floor()
  drag_through(tab, [(200, 200), (1200, 200)])
  drag_through(tab, [(700, 1000), (700, 500)])
  expect tab.texts(css(".tag.stray")) == ["B 19 · never falls"]
  expect tab.texts(css(".lane.stray .ending")) == ["Nothing topples it"]
  expect tab.has_text(css(".caution"), "Nothing topples line B.")
  tab.type("Scrub", "50")
  expect drawn(tab, 1, "fallen") == 39 and drawn(tab, 2, "fallen") == 0

  tab.click("Move")
  drag_through(tab, [(700, 500), (700, 200)])
  expect tab.count(css(".stray")) == 0 and lane_counts(tab) == ["A 19", "B 31", "C 19"]
}

test "lines that only cross aren't joined, and the crossing is marked" {
  tab = open_empty_floor()
  drag_through(tab, [(200, 600), (1200, 600)])
  drag_through(tab, [(700, 200), (700, 1000)])
  expect tab.attribute(css(".crossing"), "cx") == "700" and tab.count(css(".lane.stray")) == 1
  expect tab.has_text(css(".caution"), "There's a crossing on lines A and B.")
  tap_with(tab, "Erase", 700, 900)
  expect tab.count(css(".crossing")) == 0 and tab.count(css(".caution")) == 0
}

test "a push at each end makes the fronts meet in the middle" {
  tab = open_empty_floor()
  drag_through(tab, [(200, 600), (1200, 600)])
  tap_with(tab, "Push", 1200, 600)
  expect tab.texts(css(".ending")) == ["Head on"]
  tab.type("Scrub", "19")
  expect drawn(tab, 1, "standing") == 1
  tab.type("Scrub", "20")
  expect tab.is_visible("41 of 41 down")
}

test "erasing the push strands everything, and Undo brings it back" {
  tab = open_tab("/")
  tap_with(tab, "Erase", 130, 600)
  expect tab.count(css(".lane.stray")) == 7 and tab.is_visible("No tower falls")
  expect tab.has_text(css(".caution"), "There's no push")
  tab.click("Undo")
  expect tab.count(css(".lane.stray")) == 0
}

test "erasing the quick way round leaves the slow one, and erasing that strands a tower" {
  tab = open_tab("/")
  tap_with(tab, "Erase", 1600, 550)
  expect tab.is_visible("Tower 2 · 4.48 s")
  tap_with(tab, "Erase", 1560, 800)
  expect tab.is_visible("Tower 2 · never falls")
  expect tab.texts(css(".spot.stray .caption")) == ["Tower 2 · never falls"]
  tab.click("Use these detours")
  expect tab.is_visible("2 of the 3 towers fall together") and tab.count(css(".together")) == 0
}

test "a tap chooses a line, and changes nothing" {
  tab = open_tab("/")
  tap_with(tab, "Draw", 900, 605)
  expect tab.texts(css(".lane.selected .name")) == ["D 33"]
  tap_with(tab, "Move", 1000, 800)
  expect tab.count(css(".selected")) == 0 and tab.is_disabled("Undo")
}

test "a shaky tap on a phone is still a tap" {
  tab = open_tab("/")
  tab.resize(390, 800)
  tab.click("Move")
  drag_through(tab, [(900, 605), (900, 630)])
  expect tab.texts(css(".lane.selected .name")) == ["D 33"] and tab.is_disabled("Undo")
}

test "a fork can be drawn from a detour" {
  tab = open_empty_floor()
  drag_through(tab, [(200, 600), (1200, 600)])
  tab.press_in("Detour on line A", "pageup")

  tip = places(tab, 1).max_by(it => (it.y - 600.0).abs().ordered_bits()) else panic("no dominoes")
  (x, y) = (tip.x.to_int_clamped(), tip.y.to_int_clamped())
  expect (y - 600).abs() > 75
  drag_through(tab, [(x, y), (x, if y > 600 { 1100 } else { 100 })])
  expect lane_counts(tab).size == 3 and tab.count(css(".stray")) == 0
}

test "a stroke is dropped at Escape, or when the window is left" {
  tab = open_empty_floor()
  hold_through(tab, [(200, 600), (1200, 600)])
  expect lane_counts(tab) == ["A 39"]
  if each(true, false) {
    tab.press("escape")
  } else {
    tab.hide()
    tab.show()
  }

  point_at(tab, 1400, 600)
  tab.pointer_up()
  expect lane_counts(tab).is_empty()
}

test "a stroke goes on when the focus only moves within the page" {
  tab = open_empty_floor()
  hold_through(tab, [(200, 600), (700, 600)])
  for _ in 0..2 { tab.press("tab") }

  point_at(tab, 1200, 600)
  tab.pointer_up()
  expect lane_counts(tab) == ["A 39"]
}

test "a stroke is dropped when the touch is interrupted, or a second finger lands" {
  tab = open_empty_floor(has_touch: true)
  floor = css("#floor")
  tab.finger_down(floor, 200.0, 200.0)
  tab.finger_move(floor, 900.0, 200.0)
  expect lane_counts(tab).size == 1
  if each(true, false) {
    tab.cancel_touch()
  } else {
    tab.finger_down(floor, 600.0, 600.0, finger: 2)
    tab.finger_up(finger: 2)
    tab.finger_up()
  }

  expect lane_counts(tab).is_empty()
}

test "a drag is dropped when another tab takes away what it holds" {
  (tab, other) = (open_tab("/"), open_tab("/"))
  tab.click("Move")
  hold_through(tab, [(2230, 280), (2000, 200)])
  start_over(other, "An empty floor")
  point_at(tab, 1900, 200)
  tab.pointer_up()
  expect lane_counts(tab).is_empty() and tab.is_visible("No towers yet")
}

test "a line is drawn under the pointer when the floor is zoomed in" {
  tab = open_empty_floor()
  tab.click("Zoom in")
  wait(1s)
  expect tab.bounding_box(css("#floor")).width > 1500.0
  drag_through(tab, [(800, 600), (1300, 600)])
  expect lane_counts(tab) == ["A 19"]
  expect tab.attribute(css(".spot:has(.push)"), "transform") == "translate(800.0 600.0)"
}

test "a line that's pulled aside goes the way that it's pulled" {
  tab = open_empty_floor()
  drag_through(tab, [(200, 600), (1200, 600)])
  tab.click("Move")
  drag_through(tab, [(700, 600), (700, 900)])
  tap_with(tab, "Erase", 700, 300)
  expect lane_counts(tab).size == 1
  tap_with(tab, "Erase", 700, 900)
  expect lane_counts(tab).is_empty()
}

test "a line that crosses itself is marked too" {
  tab = open_empty_floor()
  drag_through(tab, [(200, 600), (1200, 600), (1200, 200), (700, 200), (700, 1000)])
  expect tab.count(css(".crossing")) == 1
  expect tab.has_text(css(".caution"), "There's a crossing on line A.")
}

test "a crossing is still marked when one of its lines gets a fork or a push there" {
  tab = open_empty_floor()
  drag_through(tab, [(200, 600), (1200, 600)])
  drag_through(tab, [(200, 600), (300, 200), (700, 200), (700, 1100)])
  if each(true, false) {
    drag_through(tab, [(700, 600), (1100, 1000)])
  } else {
    tap_with(tab, "Push", 700, 600)
  }

  // Line B is still in one piece, so it isn't joined there.
  expect lane_counts(tab)[..3] == ["A 19", "B 65", "C 19"]
  expect tab.count(css(".crossing")) == 1
  expect tab.has_text(css(".caution"), "There's a crossing on lines A, B")
}

test "a line that runs through a tower is marked" {
  tab = open_empty_floor()
  drag_through(tab, [(200, 600), (1200, 600)])
  tap_with(tab, "Tower", 1200, 600)
  tab.click("Draw")
  x = each(1190, 1230)
  drag_through(tab, [(200, 600), (300, 200), (x, 200), (x, 1100)])
  expect tab.count(css(".crossing")) == 1
  expect tab.has_text(css(".caution"), "There's a crossing on lines A and B.")
}

test "a crossing is marked when it's exactly on a bend" {
  tab = open_empty_floor()
  drag_through(tab, [(200, 600), (1200, 600)])
  drag_through(tab, [(280, 380), (520, 820)])
  expect tab.count(css(".crossing")) == 1
}

test "crossings that share a mark have all their lines named" {
  tab = open_empty_floor()
  drag_through(tab, [(200, 600), (1200, 600)])
  drag_through(tab, [(700, 200), (700, 1000)])
  drag_through(tab, [(740, 100), (740, 1100)])
  expect tab.count(css(".crossing")) == 1
  expect tab.has_text(css(".caution"), "There's a crossing on lines A, B and C.")
}
