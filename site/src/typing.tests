// Going straight on from an entry to the run, without pressing Enter.
import json
import test_tabs { BrowserTab, css }
import ./helpers {
  Place, Pointer, captions, detour_entry, drag_through, finales, lane_counts, on_floor, on_lane,
  open_with, wait_entry,
}
import ./rules/sketches { the_pair }

with test_tabs

fn open_on_a_tablet() -> BrowserTab { open_with(the_pair(), has_touch: true) }

test "a typed wait counts before a finger drags its push, and is a step of its own" {
  tab = open_on_a_tablet()
  tab.tap("Move")
  tab.type(wait_entry("B"), "1.6")
  drag_through(tab, [(1150, 900), (1150, 1000)], pointer: :finger)
  expect captions(tab) == ["Push", "Push after 1.60 s"] and lane_counts(tab) == ["A 81", "B 42"]
  expect finales(tab) == ["3.28 s", "3.32 s"]
  tab.tap("Undo")
  expect finales(tab) == ["3.28 s", "3.28 s"] and lane_counts(tab) == ["A 81", "B 41"]
  tab.tap("Undo")
  expect captions(tab) == ["Push", "Push"] and tab.is_disabled("Undo")
}

test "a bad wait is refused when a finger goes on to drag its push" {
  tab = open_on_a_tablet()
  tab.tap("Move")
  tab.type(wait_entry("B"), "11")
  drag_through(tab, [(1150, 900), (1150, 1000)], pointer: :finger)
  expect tab.value(wait_entry("B")) == "0.00" and finales(tab) == ["3.28 s", "1.72 s"]
  expect tab.has_text(css("body"), "This isn't valid")
}

test "a typed wait counts before a finger erases another line" {
  tab = open_on_a_tablet()
  tab.tap("Erase")
  drag_through(tab, [(150, 300)], pointer: :finger)
  tab.type(wait_entry("B"), "1.6")
  drag_through(tab, [(1000, 300)], pointer: :finger)
  expect lane_counts(tab) == ["B 41"] and finales(tab) == ["never falls", "3.28 s"]
  expect tab.is_visible("290 dominoes to spare")
}

test "a typed detour counts before a finger taps another grip" {
  tab = open_on_a_tablet()
  tab.tap("Detour on line B")
  tab.type(detour_entry(), "20")
  tab.tap("Detour on line A")
  expect lane_counts(tab) == ["A 81", "B 61"] and tab.is_visible("188 dominoes to spare")
  expect tab.texts(css(".lane.selected .letter")) == ["A"]
}

test "a typed wait counts before a finger stretches a clip" {
  tab = open_on_a_tablet()
  tab.type(wait_entry("B"), "1")
  Pointer.finger.press(tab, on_lane(tab, 2, 40.0))
  Pointer.finger.move(tab, on_lane(tab, 2, 80.0))
  Pointer.finger.let_go(tab)
  expect lane_counts(tab) == ["A 81", "B 81"] and finales(tab) == ["3.28 s", "4.28 s"]
  expect tab.is_visible("The towers fall 1.00 s apart")
}

type Going = tap_floor | draw | move_push | pan | erase | stretch | scrub_lane | scrub_ruler

fn tool_and_places(tab: BrowserTab, going: Going) -> (Str, List<Place>) {
  ruler = Place { target: css(".ruler input"), x: 10.0, y: 12.0 }
  match going {
    :tap_floor => ("Draw", [on_floor(400, 700)])
    :draw => ("Draw", [on_floor(300, 700), on_floor(800, 1100)])
    :move_push => ("Move", [on_floor(1150, 900), on_floor(1150, 1000)])
    :pan => ("Move", [on_floor(300, 700), on_floor(800, 1100)])
    :erase => ("Erase", [on_floor(1000, 300)])
    :stretch => ("Draw", [on_lane(tab, 1, 30.0), on_lane(tab, 1, 40.0)])
    :scrub_lane => ("Draw", [on_lane(tab, 2, 95.0), on_lane(tab, 2, 50.0)])
    :scrub_ruler => ("Draw", [ruler, Place { ..ruler, x: 200.0 }])
  }
}

// What's saved at the press, what the page shows afterward, and what's saved after one Undo.
fn effect(tab: BrowserTab, field: Str, text: Str, going: Going, pointer: Pointer) -> List<Text?> {
  tab.store(:local, "plan", json.encode(the_pair()))
  tab.reload()
  (tool, places) = tool_and_places(tab, going)
  tab.click(tool)
  tab.focus("Detour on line B")
  tab.type(field, text)
  pointer.press(tab, places[0])
  at_the_press = tab.stored(:local, "plan")
  for place in places[1..] { pointer.move(tab, place) }
  pointer.let_go(tab)
  shown = tab.screen()
  tab.press("ctrl+z")
  [at_the_press, shown, tab.stored(:local, "plan")]
}

// Each entry gets a good number and a bad one, and so does each way of going on.
test "in every entry, typing has the same effect whether a finger or a mouse goes on" {
  set_time_limit(120s)
  entries: List<(Text, Text, Text)> = [
    (detour_entry(), "20", "2.5"),
    ("In the box", "150", "0"),
    ("Spacing, mm", "30", "12"),
    ("In each tower", "20", "-1"),
    ("Floor width, cm", "300", "100"),
    (wait_entry("B"), "0.4", "11"),
    ("Dominoes in trial", "40", ""),
    ("Seconds", "2", "soon"),
  ]

  i = each(0..8)
  (field, good, bad) = entries[i]
  tab = open_on_a_tablet()
  tab.focus("Detour on line B")

  // The other push has a wait too.
  expect tab.count(css("label input")) == entries.size + 1
  for (text, going) in [(good, Going.all[i]), (bad, Going.all[(i + 3) % 8])] {
    by_mouse = effect(tab, field, text, going, :mouse)
    expect (by_mouse[0] == json.encode(the_pair())) == (text == bad)
    expect effect(tab, field, text, going, :finger) == by_mouse
  }
}
