import test_tabs { css, open_tab }
import ./helpers {
  detour_entry, drag_through, drawn, enter, finales, lane_counts, open_empty_floor, open_with,
  tap_with,
}
import ./rules/sketches { first_fork, hemmed_in_fork, large_grid }
import ./rules/supplies { Supplies }

with test_tabs

// This is README.md's example. The towers fall at beats 63, 89 and 53, and there are 25 beats in a
// second.
test "the suggested detours bring the towers together" {
  tab = open_tab("/")
  expect tab.is_visible("The towers fall 1.44 s apart") and tab.is_visible("104 dominoes to spare")
  expect tab.texts(css(".finale li"))
    == ["Tower 1 1.04 s early 2.52 s", "Tower 2 3.56 s", "Tower 3 1.44 s early 2.12 s"]
  expect tab.texts(css(".change")) == ["B +26", "C +36"]
  expect tab.texts(css(".proposal")) == ["+26", "+36"] and tab.count(css(".proposed")) == 2
  expect tab.is_visible("With these detours they fall together, with 42 dominoes to spare.")

  tab.click("Use these detours")
  expect tab.is_visible("All 3 towers fall together!") and tab.count(css(".proposed")) == 0
  expect finales(tab) == ["3.56 s", "3.56 s", "3.56 s"] and tab.is_visible("42 dominoes to spare")
  expect drawn(tab, 2, "standing") == 74 and drawn(tab, 3, "standing") == 74
  tab.click("Undo")
  expect lane_counts(tab)[1..3] == ["B 48", "C 38"]
}

test "the advice makes up what's left after a stretch by hand" {
  tab = open_tab("/")
  tab.press_in("Detour on line B", "pageup")
  expect tab.texts(css(".change")) == ["B +16", "C +36"]
}

test "one domino too many isn't called together" {
  tab = open_tab("/")
  tab.click("Use these detours")
  tab.press_in("Detour on line B", "right")
  expect tab.is_visible("The towers fall 0.04 s apart")
}

test "the advice takes out a detour that leaves too few dominoes for the rest" {
  tab = open_tab("/")
  for _ in 0..2 { tab.press_in("Detour on line D", "pageup") }
  expect tab.texts(css(".change")) == ["B +26", "C +36", "D −20"]
}

test "there's confetti only when all the towers fall together" {
  tab = open_tab("/")
  tab.type("Scrub", "95")
  expect tab.count(css(".confetti")) == 0
  tab.click("Use these detours")
  expect tab.count(css(".confetti")) == 0 and tab.is_visible("0 of 308 down")
  tab.type("Scrub", "95")
  expect tab.count(css(".confetti")) == 3
}

test "the floor is blamed for a line that's too short to wind, whatever the box holds" {
  tab = open_empty_floor()
  drag_through(tab, [(500, 600), (2200, 600)])
  drag_through(tab, [(500, 600), (300, 600)])
  tap_with(tab, "Tower", 2200, 600)
  tap_with(tab, "Tower", 300, 600)
  for box in ["350", "20"] {
    enter(tab, "In the box", box)
    expect tab.has_text(css(".trouble"), "There isn't room for long enough detours.")
    expect tab.count(css(".offer")) == 0
  }
}

// Line A has 65 dominoes, and B and C are too short to wind.
test "the lines that are short of room are named, and marked on the timeline" {
  tab = open_empty_floor()
  for (x, y) in [(2200, 600), (300, 600), (500, 450)] {
    tab.click("Draw")
    drag_through(tab, [(500, 600), (x, y)])
    tap_with(tab, "Tower", x, y)
  }

  expect lane_counts(tab) == ["A 65", "B 5", "C 3"]
  expect tab.texts(css(".trouble")) == [
    "There isn't room for long enough detours. Line B needs room for 60 more dominoes, and line C for 62.",
  ]

  expect tab.texts(css(".cramped .letter")) == ["B", "C"]
  expect tab.texts(css(".lacking")) == ["Needs room for 60 more", "Needs room for 62 more"]
  for _ in 0..4 { tab.click("Undo") }

  expect tab.count(css(".trouble, .cramped, .lacking")) == 0
}

test "a short line goes as far as it has to, just where it was dotted" {
  tab = open_with(first_fork(Supplies {}))
  expect lane_counts(tab) == ["A 17", "B 17", "C 63", "D 44"]
  expect tab.texts(css(".change")) == ["B +46", "D +19"]
  dotted = tab.attribute(css(".proposed.tone-1"), "d")
  tab.click("Use these detours")
  expect finales(tab) == ["3.28 s", "3.28 s", "3.28 s"]
  expect tab.is_visible("115 dominoes to spare")
  tab.focus("Detour on line B")
  expect dotted is not none and tab.attribute(css(".glow"), "d") == dotted

  tab.click("Undo")
  enter(tab, "Spacing, mm", "35")
  expect tab.texts(css(".change")) == ["B +33", "D +14"]
  expect tab.is_visible("With these detours they fall together, with 174 dominoes to spare.")
}

test "the box is blamed, and not the floor, when a long detour would fit" {
  tab = open_with(first_fork(Supplies { box: 220 }))
  expect tab.texts(css(".trouble"))
    == ["To fall together, they'd need 15 dominoes more than the box holds."]
  expect tab.texts(css(".change")) == ["B +38", "D +11"]
  expect tab.is_visible("With these detours they fall 0.32 s apart, with 1 domino to spare.")
}

test "a line between two others is given room beyond its tower" {
  tab = open_with(hemmed_in_fork())
  expect tab.texts(css(".change")) == ["C +31"]
  tab.click("Use these detours")
  expect finales(tab) == ["3.00 s", "3.00 s", "3.00 s"]
  expect tab.is_visible("136 dominoes to spare")
}

test "the dominoes that are said to be missing are just enough" {
  tab = open_tab("/")
  enter(tab, "In the box", "307")
  expect tab.texts(css(".trouble"))
    == ["To fall together, they'd need 1 domino more than the box holds."]

  // The last beat takes a domino on each of two lines, so one alone is no use.
  expect tab.is_visible("With these detours they fall 0.04 s apart, with 1 domino to spare.")
  enter(tab, "In the box", "308")
  expect tab.count(css(".trouble")) == 0
  tab.click("Use these detours")
  expect tab.is_visible("All 3 towers fall together!") and tab.is_visible("0 dominoes to spare")
}

test "a dotted detour goes through the dominoes that the line would have, and only if it's new" {
  tab = open_tab("/")
  tab.press_in("Detour on line C", "home")
  enter(tab, detour_entry(), "36")
  expect tab.count(css(".proposed")) == 1 and tab.texts(css(".proposal")) == ["+26"]
  dotted = tab.attribute(css(".proposed"), "d") else panic("nothing is dotted")
  tab.click("Use these detours")

  // The glow under the chosen line goes through each of its dominoes.
  tab.focus("Detour on line B")
  expect dotted.split('L').list().size == 74 and tab.attribute(css(".glow"), "d") == dotted
}

test "a run that's too large to try every way is told only what it may need" {
  set_time_limit(120s)
  tab = open_with(large_grid())
  expect tab.texts(css(".trouble")) == [
    "To fall together, they may need up to 2,362 dominoes more than the box holds. This run is too large to try every way.",
  ]

  enter(tab, "In the box", "{350 + 2362}")
  tab.click("Use these detours")
  expect tab.is_visible("All 5 towers fall together!")
}
