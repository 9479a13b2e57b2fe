import test_tabs { BoundingBox, BrowserTab, css, open_tab, wait }
import ./helpers {
  drag_through, drawn, enter, furnish, hold_through, open_empty_floor, open_with, point_at,
  start_over, tap_with, wait_entry,
}
import ./rules/layout { Layout }
import ./rules/models { topple_one_by_one }
import ./rules/sketches { Sketch, random_sketch, with_random_waits }
import ./rules/supplies { Supplies }
import ./rules/words

with test_tabs

test "the whole floor is printed, though it's zoomed in on the screen" {
  tab = open_tab("/")
  tab.click("Zoom in")
  wait(1s)
  tab.click("Print")
  tab.set_printing(true)
  expect tab.bounding_box(css("#floor")).width <= tab.bounding_box(css(".frame")).width
}

test "everything is standing when the run is printed from the browser's menu while it's scrubbed" {
  tab = open_tab("/")
  enter(tab, "In the box", "200")
  tab.type("Scrub", "55")
  expect tab.count(css(".front")) > 0 and tab.count(css(".pennant")) == 2
  tab.set_printing(true)
  expect List.filled_by(7, i => drawn(tab, i + 1, "standing")) == [13, 48, 38, 33, 21, 44, 18]
  expect tab.count(css(".front")) == 0 and tab.count(css(".pennant")) == 3
  expect tab.is_visible("The towers fall 1.44 s apart") and tab.is_visible("46 dominoes short")
}

// Where the floor, the things on it and the list are on paper.
fn printout(tab: BrowserTab) -> List<BoundingBox> {
  tab.set_printing(true)
  boxes = tab.bounding_boxes(css(".frame, #floor, .standing, .tag, .caption, .piece-list tr, .sum"))
    + tab.bounding_boxes(css("#floor circle, .block, .glow, .clash"))

  tab.set_printing(false)
  boxes
}

type Look = zoom_and_pan | zoom_right_in | scrub | play | choose_a_line | point | draw

test "the printout is the same, however the run was being looked at, and however it's printed" {
  set_time_limit(120s)
  tab = open_tab("/")
  fresh = printout(tab)
  match each(Look.zoom_and_pan, :zoom_right_in, :scrub, :play, :choose_a_line, :point, :draw) {
    :zoom_and_pan => for key in ["+", "left", "up"] { tab.press_in(css(".zoomable-frame"), key) }
    :zoom_right_in => for _ in 0..2 { tab.click("Zoom in") }
    :scrub => tab.type("Scrub", "70")
    :play => tab.click("Topple")
    :choose_a_line => tab.focus("Detour on line B")
    :point => point_at(tab, 480, 600)
    :draw => hold_through(tab, [(200, 100), (1000, 100)])
  }

  wait(1s)
  if each(true, false) { tab.press_in("Print", "enter") }
  expect printout(tab) == fresh
}

// A test's printout isn't split into sheets, so it can't see what a long list would run over.
test "nothing is printed after the list, and so the total and the spacing come before it" {
  tab = open_tab("/")
  start_over(tab, each("Three towers", "Two hands and a stray line"))
  tab.set_printing(true)
  list = tab.bounding_box(css(".piece-list table"))
  expect tab.bounding_box(css(".sum")).y < list.y
  expect tab.bounding_boxes(css("h1, h2, p, li, svg")).all(box => box.y <= list.y + list.height)
}

test "the printout says how far apart the towers fall and that the box is short, but gives no advice" {
  tab = open_tab("/")
  enter(tab, "In the box", "200")
  advice = "To fall together, they'd need 108 dominoes more than the box holds."
  expect tab.is_visible(advice)
  tab.set_printing(true)
  expect tab.is_visible("The towers fall 1.44 s apart") and tab.is_visible("46 dominoes short")
  expect not tab.is_visible(advice)
}

test "the printout warns of a stray line and a crossing" {
  tab = open_empty_floor()
  drag_through(tab, [(200, 600), (1400, 600)])
  drag_through(tab, [(800, 200), (800, 1000)])
  tab.set_printing(each(false, true))
  warnings = [
    "Nothing topples line B. Draw a line there from one that falls, or add a push.",
    "There's a crossing on lines A and B. The times assume that you build a bridge there.",
  ]

  expect warnings.all(it => tab.is_visible(it)) and tab.count(css(".caution")) == 2
}

test "the five kinds of warning come in the same order on the screen and on paper" {
  set_time_limit(120s)
  tab = open_empty_floor()
  drag_through(tab, [(200, 600), (1400, 600)])
  drag_through(tab, [(800, 200), (800, 1000)])
  drag_through(tab, [(1500, 900), (2300, 900), (1600, 960)])
  tap_with(tab, "Push", 1400, 600)
  enter(tab, css(".push-wait:last-child input"), "3")
  furnish(tab, (400, 550), (500, 650))
  for is_printing in [false, true] {
    tab.set_printing(is_printing)
    expect tab.texts(css(".caution")) == [
      "Nothing topples lines B and C. Draw a line there from one that falls, or add a push.",
      "There's a crossing on lines A and B. The times assume that you build a bridge there.",
      "There's too little room between dominoes on line C. Move them apart, or they'll knock each other over.",
      "Furniture is in the way of line A. Move it, or go round it.",
      "A front topples the push on line A at 1.92 s, before its hand comes.",
    ]
  }
}

test "both headlines and every warning on the screen are printed above the list, and no advice is" {
  set_time_limit(120s)
  (seed, box) = each((23, 100), (24, 900), (26, 900), (30, 350), (42, 350))
  tab = open_with(random_sketch(seed).plan(Supplies { box }))
  told = css(".finale h2, .box h2, .caution")
  on_screen = tab.texts(told)
  expect on_screen.size > 2
  tab.set_printing(true)
  expect tab.texts(told) == on_screen
  list = tab.bounding_box(css(".piece-list table"))
  expect tab.bounding_boxes(told).all(it => it.y + it.height <= list.y)
  expect tab.texts(css(".advice, .advice *, aside button, aside label")).is_empty()
}

test "a push that's down before its hand comes is warned of, on the screen and on paper" {
  set_time_limit(120s)
  tab = open_tab("/")
  tap_with(tab, "Push", 1340, 610)
  warning = "A front topples the push on lines D, E and F at 1.92 s, before its hand comes."
  for (seconds, count) in [("3", 1), ("1.92", 0), ("1.96", 1)] {
    enter(tab, wait_entry("E"), seconds)
    expect tab.texts(css(".caution")) == List<Text>.filled(count, warning)
    expect tab.count(css(".overtaken")) == count
    tab.set_printing(true)
    expect tab.texts(css(".caution")) == List<Text>.filled(count, warning)
    tab.set_printing(false)
  }
}

test "a push at the end of one line is named by that line" {
  tab = open_empty_floor()
  drag_through(tab, [(150, 600), (1150, 600)])
  tap_with(tab, "Push", 1150, 600)
  enter(tab, css(".push-wait:last-child input"), "3")
  tab.set_printing(each(false, true))
  expect tab.texts(css(".caution"))
    == ["A front topples the push on line A at 1.60 s, before its hand comes."]
  expect tab.is_visible("Push after 3.00 s")
}

test "the printout warns of just the pushes that the slow model topples before their hands come" {
  set_time_limit(120s)
  (seed, count) = each((0, 1), (1, 0), (2, 2), (3, 0), (4, 2))
  sketch = Sketch { ..random_sketch(seed), roles: [:push, :push, :push] }
  saved = with_random_waits(sketch.plan(Supplies {}), seed, 600)
  model = topple_one_by_one(Layout(saved).design.network())
  var warnings = List<Text>()
  for i, spot in saved.spots {
    beat = model[i] else continue
    if spot.role != :push or beat == saved.supplies.beats_in(spot.wait) { continue }
    numbers = saved.lines.filter(it => [it.from, it.to].has(i)).map(it => it.number).sorted()
    lines = words.named("line", numbers.map(it => words.line_name(it)))
    time = words.time(saved.supplies, beat)
    warnings.push("A front topples the push on {lines} at {time}, before its hand comes.")
  }

  expect warnings.size == count
  tab = open_with(saved)
  expect tab.count(css(".overtaken")) == warnings.size
  tab.set_printing(true)
  expect tab.texts(css(".caution", showing: "A front topples")).sorted() == warnings.sorted()
}
