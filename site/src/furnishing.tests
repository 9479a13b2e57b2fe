import test_tabs { BrowserTab, css }
import ./helpers {
  drag_through, enter, furnish, lane_counts, open_empty_floor, open_with, places, start_over,
  tap_with,
}
import ./rules/sketches { first_fork, fork_to }
import ./rules/supplies { Supplies }
import ./rules/vector { Area, Vector, at }

with test_tabs

// Each piece's left, top, width and height.
fn furniture(tab: BrowserTab) -> List<Text> {
  List.filled_by(tab.count(css(".furniture")), i => {
    piece = css("#floor :nth-child({i + 1} of .furniture)")
    ["x", "y", "width", "height"].map(name => tab.attribute(piece, name) else "").join(" ")
  })
}

test "furniture is dragged out, moved and erased, and each is one step to undo" {
  set_time_limit(120s)
  tab = open_empty_floor()
  furnish(tab, (600, 500), (200, 200))
  furnish(tab, (500, 400), (2500, 700))
  furnish(tab, (900, 900), (1400, 940))
  both: List<Text> = ["200 200 400 300", "500 400 1900 300"]
  expect furniture(tab) == both

  // Where they overlap, the later one is on top.
  tab.click("Move")
  drag_through(tab, [(550, 450), (500, 500), (450, 650)])
  expect furniture(tab) == [both[0], "400 600 1900 300"]
  tap_with(tab, "Erase", 300, 300)
  expect furniture(tab) == ["400 600 1900 300"]
  for _ in 0..2 { tab.click("Undo") }

  expect furniture(tab) == both
  tab.click("Undo")
  expect furniture(tab) == both[..1]
}

test "a line or a spot that's on furniture is what's moved or erased" {
  tab = open_empty_floor()
  furnish(tab, (100, 300), (1500, 900))
  tab.click("Draw")
  drag_through(tab, [(200, 600), (1200, 600)])
  tab.click("Move")
  drag_through(tab, [(1200, 600), (700, 600)])
  expect lane_counts(tab) == ["A 19"]
  tap_with(tab, "Erase", 500, 600)
  expect lane_counts(tab).is_empty() and furniture(tab) == ["100 300 1400 600"]
}

test "furniture is saved, printed, scaled and put aside, even on an empty floor" {
  tab = open_empty_floor()
  furnish(tab, (200, 200), (600, 500))
  enter(tab, "Floor width, cm", "480")
  start_over(tab, "Three towers")
  expect furniture(tab).is_empty()
  start_over(tab, "Bring back my last run")
  tab.reload()
  tab.set_printing(true)
  expect furniture(tab) == ["200 200 400 300"] and tab.is_visible(css(".furniture"))
}

fn all_places(tab: BrowserTab) -> List<Vector> { [1, 2, 3, 4].flat_map(line => places(tab, line)) }

// The second piece lies right across the detour that B has to begin with.
test "a detour makes way for furniture, and stays put when another is shortened" {
  set_time_limit(120s)
  (from, to) = each(((0, 0), (650, 450)), ((1100, 0), (2400, 540)))
  tab = open_with(first_fork(Supplies {}))
  tab.click("Use these detours")
  furnish(tab, from, to)
  piece = Area.around([from, to].map(((x, y)) => at(x, y)), 0.0)
  is_shortened = lane_counts(tab)[1] != "B 63"
  expect tab.is_visible("There's less room now, so the detour was shortened on B.") == is_shortened
  if is_shortened { tab.click("Use these detours") }
  expect tab.is_visible("All 3 towers fall together!") and tab.is_visible("115 dominoes to spare")
  expect all_places(tab).all(it => piece.distance_to(it) > 25.0)

  b = places(tab, 2)
  for _ in 0..5 { tab.press_in("Detour on line D", "left") }

  expect places(tab, 2) == b and lane_counts(tab) == ["A 17", "B 63", "C 63", "D 58"]
  before = all_places(tab)
  tab.reload()
  expect all_places(tab) == before
}

test "a line on furniture is marked and warned of, and keeps its count and its time" {
  set_time_limit(120s)
  warning = "Furniture is in the way of line C. Move it, or go round it."
  tab = open_with(first_fork(Supplies {}))
  furnish(tab, (1400, 560), (1500, 640))
  mark = tab.attribute(css(".obstruction"), "d") else panic("there's no mark")
  expect mark.starts_with("M1387.5 600.0") and mark.ends_with("L1512.5 600.0")
  expect tab.is_visible(warning) and tab.count(css(".caution")) == 1
  expect lane_counts(tab)[2] == "C 63" and tab.is_visible("Tower 2 · 3.28 s")
  tab.set_printing(true)
  expect tab.is_visible(warning) and tab.is_visible(css(".obstruction"))
  tab.set_printing(false)

  start_over(tab, "Three towers")
  expect furniture(tab).is_empty() and tab.texts(css(".change")) == ["B +26", "C +36"]
  start_over(tab, "Bring back my last run")
  expect tab.is_visible(warning)
  tap_with(tab, "Erase", 1450, 600)
  expect lane_counts(tab) == ["A 17", "B 17", "D 44"] and furniture(tab) == ["1400 560 100 80"]
  expect tab.count(css(".obstruction")) == 0 and not tab.has_text(css("body"), "in the way")
}

test "a line that's boxed in by furniture is named, with the room that it lacks" {
  set_time_limit(120s)
  tab = open_with(fork_to([at(600, 150), at(2250, 600)], Supplies {}))
  expect lane_counts(tab) == ["A 17", "B 15", "C 63"]
  tab.press_in("Detour on line B", "pageup")
  furnish(tab, (0, 0), (540, 540))
  furnish(tab, (660, 0), (2400, 540))
  expect tab.is_visible("There's less room now, so the detour was shortened on B.")
  expect tab.count(css(".caution")) == 0
  room = tab.attribute("Detour on line B", "aria-valuemax")?.to_int() else panic("no grip")
  expect tab.texts(css(".trouble")) == [
    "There isn't room for long enough detours. Line B needs room for {48 - room} more dominoes.",
  ]

  tap_with(tab, "Erase", 200, 200)
  tap_with(tab, "Erase", 1500, 200)
  tab.press_in("Detour on line B", "home")
  expect tab.texts(css(".change")) == ["B +48"]
  expect tab.is_visible("With these detours they fall together, with 187 dominoes to spare.")
}

// The first two are 17 mm from the corner, the third is 14 mm from a side, and the last is 10 mm
// from the corner.
test "furniture is in the way within half a spacing, off a corner as off a side" {
  set_time_limit(120s)
  tab = open_empty_floor()
  furnish(tab, (1000, 400), (1400, 600))
  (tool, stroke, is_in_the_way) = each(
    ("Draw", [(1100, 924), (1700, 324)], false),
    ("Push", [(1412, 612), (1412, 612)], false),
    ("Draw", [(700, 614), (1700, 614)], false),
    ("Draw", [(1100, 914), (1700, 314)], true),
  )

  tab.click(tool)
  drag_through(tab, stroke)
  expect tab.count(css(".push")) == 1 and (tab.count(css(".obstruction")) > 0) == is_in_the_way
  warning = "Furniture is in the way of line A. Move it, or go round it."
  expect tab.texts(css(".caution")) == List<Text>.filled(if is_in_the_way { 1 } else { 0 }, warning)
}

test "pushes that have no lines are counted in the warning, after the towers" {
  tab = open_empty_floor()
  furnish(tab, (100, 100), (1000, 500))
  for x in [300, 600] { tap_with(tab, "Push", x, 300) }

  expect tab.texts(css(".caution"))
    == ["Furniture is in the way of 2 pushes. Move it, or go round it."]
  tap_with(tab, "Tower", 850, 300)
  expect tab.texts(css(".caution"))
    == ["Furniture is in the way of tower 1 and 2 pushes. Move it, or go round it."]
}
