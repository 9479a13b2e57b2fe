// Lines that run too close to each other to be built.
import test_tabs { BrowserTab, css, open_tab }
import ./helpers { drag_through, enter, lane_counts, open_empty_floor, start_over }

with test_tabs

fn is_warned_of(tab: BrowserTab, lines: Str) -> Bool {
  tab.is_visible(
    "There's too little room between dominoes on {lines}. Move them apart, or they'll knock each other over."
  )
}

fn is_roomy(tab: BrowserTab) -> Bool {
  tab.count(css(".squeeze")) == 0 and not tab.has_text(css("body"), "too little room")
}

// Line A is straight, at y = 600, and line B dips toward it.
fn open_with_a_dip(shoulder: Int, lowest: Int) -> BrowserTab {
  tab = open_empty_floor()
  drag_through(tab, [(200, 600), (1400, 600)])
  drag_through(tab, [
    (200, 200),
    (500, shoulder),
    (600, lowest),
    (1000, lowest),
    (1100, shoulder),
    (1400, 200),
  ])

  tab
}

test "lines 50 mm apart are marked once the spacing is wider than that, and no count changes" {
  tab = open_with_a_dip(415, 550)
  expect is_roomy(tab)
  enter(tab, "Spacing, mm", "60")
  expect is_warned_of(tab, "lines A and B") and lane_counts(tab) == ["A 19", "B 23"]
  expect tab.count(css(".crossing")) == 0

  // The mark is on the stretch from x = 600 to 1000, less the corners that were rounded off.
  (floor, mark) = (tab.bounding_box(css("#floor")), tab.bounding_box(css(".squeeze")))
  left = (mark.x - floor.x) / floor.width * 2400.0
  expect 560.0 < left < 700.0 and 900.0 < left + mark.width / floor.width * 2400.0 < 1040.0
  tab.set_printing(true)
  expect is_warned_of(tab, "lines A and B") and tab.is_visible(css(".squeeze"))
}

test "lines 15 mm apart are marked at the usual spacing" {
  tab = open_with_a_dip(450, 585)
  expect is_warned_of(tab, "lines A and B") and tab.is_visible(css(".squeeze"))
}

test "a plain crossing has room enough, and so do the examples" {
  tab = open_tab("/")
  expect is_roomy(tab)
  start_over(tab, "Two hands and a stray line")
  expect is_roomy(tab)
  start_over(tab, "An empty floor")
  drag_through(tab, [(200, 600), (1400, 600)])
  drag_through(tab, [(800, 200), (800, 1000)])
  expect is_roomy(tab)
  tab.set_printing(true)
  expect is_roomy(tab)
}

// The lines are 50 mm apart on the usual floor, and so 25 mm on one that's half as wide.
test "on any floor, lines are marked just when they're less than one spacing apart" {
  set_time_limit(120s)
  tab = open_with_a_dip(415, 550)
  for floor_cm in [120, 168, 240, 600] {
    enter(tab, "Floor width, cm", "{floor_cm}")
    for spacing in [15, 25, 26, 34, 36, 50, 51, 60] {
      enter(tab, "Spacing, mm", "{spacing}")
      is_too_close = 50 * floor_cm < spacing * 240
      expect is_warned_of(tab, "lines A and B") == is_too_close and is_roomy(tab) != is_too_close
    }
  }
}
