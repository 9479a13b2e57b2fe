import test_tabs { css, open_tab, wait }
import ./helpers { clip_beats, drawn, lane_counts }

with test_tabs

// A line starts a beat after the one before it ends, since the joint between them is a domino too.
test "each clip runs from when its line is set off until its last domino falls" {
  tab = open_tab("/")
  expect lane_counts(tab) == ["A 13", "B 48", "C 38", "D 33", "E 21", "F 44", "G 18"]
  expect [1, 2, 3, 4, 5, 6, 7].map(line => clip_beats(tab, line))
    == [(0, 13), (14, 62), (14, 52), (14, 47), (48, 69), (48, 81), (70, 88)]
  expect tab.texts(css(".ending")) == [
    "Sets off B, C and D",
    "Tower 1",
    "Tower 3",
    "Sets off E and F",
    "Sets off F and G",
    "Head on",
    "Tower 2",
  ]
}

// Line F is entered at beat 48 from one end, and at beat 70 from the other.
test "scrubbing shows two fronts closing in on each other, forward or backward" {
  tab = open_tab("/")
  fronts = css(".line[data-line='6'] .front")
  tab.type("Scrub", "81")
  expect drawn(tab, 6, "fallen") == 44 and tab.count(css(".clash")) == 1
  tab.type("Scrub", "75")
  expect drawn(tab, 6, "fallen") == 27 + 5 and drawn(tab, 6, "standing") == 12
  expect tab.count(fronts) == 2 and tab.count(css(".clash")) == 0
  expect tab.texts(css(".clock")) == ["3.00 s"] and tab.is_visible("212 of 246 down")
  tab.type("Scrub", "60")
  expect drawn(tab, 6, "fallen") == 12 and tab.count(fronts) == 1
}

test "a tower falls on its beat, and not before" {
  tab = open_tab("/")
  tab.type("Scrub", "52")
  expect tab.texts(css(".fell .caption")) == ["Push"]
  tab.type("Scrub", "53")
  expect tab.texts(css(".fell .caption")) == ["Push", "Tower 3 · 2.12 s"]
}

test "scrubbing stops the playing" {
  tab = open_tab("/")
  tab.click("Topple")
  tab.type("Scrub", "25")
  expect tab.is_visible("Topple") and tab.texts(css(".clock")) == ["1.00 s"]
}

test "toppling a run that's over begins it again" {
  tab = open_tab("/")
  tab.type("Scrub", "110")
  expect tab.is_visible("246 of 246 down")
  tab.click("Topple")
  wait(1s)
  expect drawn(tab, 2, "fallen") == 10
}
