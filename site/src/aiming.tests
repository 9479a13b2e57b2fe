// Using the tools on a page that's scrolled.
import test_tabs { BoundingBox, BrowserTab, css, wait }
import ./helpers { Place, Pointer, finales, lane_counts, open_with }
import ./rules/plan { Plan }
import ./rules/sketches { lines_from, the_pair }

with test_tabs

fn three_lines() -> Plan { lines_from([(150, 600), (450, 800), (750, 1000)]) }

// A finger is on a tablet, and a mouse is on a laptop.
fn open_for(pointer: Pointer, saved: Plan) -> BrowserTab {
  tab = open_with(saved, has_touch: pointer == :finger)
  if pointer == :finger { tab.resize(1180, 820) } else { tab.resize(1400, 900) }
  tab
}

fn scroll_to_the_bottom(tab: BrowserTab) {
  tab.scroll_by(css(".frame .hint"), 0.0, 5000.0)
  wait(1s)
  expect tab.bounding_box(css("html")).y < 0.0
}

fn floor_box(tab: BrowserTab) -> BoundingBox { tab.bounding_box(css("#floor")) }

// The place in the window where a point of the floor was while that was in `box`. Pointing at
// the floor itself would scroll all of it into view.
fn in_window(tab: BrowserTab, box: BoundingBox, x: F64, y: F64) -> Place {
  (page, scale) = (tab.bounding_box(css("html")), box.width / plan.width)
  Place { target: css("html"), x: box.x + x * scale - page.x, y: box.y + y * scale - page.y }
}

// The pointer slips one pixel sideways while it's down.
fn erase_from_the_bottom(tab: BrowserTab, pointer: Pointer, x: Int, y: Int) {
  tab.click("Erase")
  scroll_to_the_bottom(tab)
  before = floor_box(tab)
  pointer.press(tab, in_window(tab, before, F64(x), F64(y)))
  held = floor_box(tab)
  aimed = in_window(tab, before, F64(x), F64(y))
  pointer.move(tab, Place { ..aimed, x: aimed.x + 1.0 })
  expect held == before and floor_box(tab) == before
  pointer.let_go(tab)
}

test "at the bottom of the page, Erase takes the line that it was aimed at" {
  pointer = each(Pointer.mouse, :finger)
  tab = open_for(pointer, three_lines())
  erase_from_the_bottom(tab, pointer, 1500, 1000)
  expect lane_counts(tab) == ["A 81", "B 69"] and finales(tab)[2] == "never falls"
  expect tab.is_visible("170 dominoes to spare")
}

test "at the bottom of the page, Erase doesn't miss" {
  pointer = each(Pointer.mouse, :finger)
  tab = open_for(pointer, the_pair())
  erase_from_the_bottom(tab, pointer, 1700, 900)
  expect lane_counts(tab) == ["A 81"] and tab.is_visible("249 dominoes to spare")
}
