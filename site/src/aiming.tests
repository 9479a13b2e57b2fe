// Using the tools on a page that's scrolled.
import random
import test_tabs { BoundingBox, BrowserTab, css, wait }
import ./helpers { Place, Pointer, enter, finales, lane_counts, open_with, wait_entry }
import ./rules/plan { Plan }
import ./rules/sketches { lines_from, the_pair }
import ./rules/tools { Tool }
import ./rules/vector { at }
import ./views/palette

with test_tabs

fn three_lines() -> Plan { lines_from([at(150, 600), at(450, 800), at(750, 1000)]) }

// A finger is on a tablet, and a mouse is on a laptop.
fn open_for(pointer: Pointer, saved: Plan) -> BrowserTab {
  tab = open_with(saved, has_touch: pointer == :finger)
  if pointer == :finger { tab.resize(1180, 820) } else { tab.resize(1400, 900) }
  tab
}

fn scroll_to_the_bottom(tab: BrowserTab) {
  tab.scroll_by(css(".frame .hint"), 0.0, 5000.0)
  wait(1s)
  expect tab.bounding_box(css("html")).y < 0.0
}

fn scroll_to_the_top(tab: BrowserTab) {
  tab.scroll_by(css(".frame .hint"), 0.0, -5000.0)
  wait(1s)
  expect tab.bounding_box(css("html")).y == 0.0
}

fn floor_box(tab: BrowserTab) -> BoundingBox { tab.bounding_box(css("#floor")) }

// The place in the window where a point of the floor was while that was in `box`. Pointing at
// the floor itself would scroll all of it into view.
fn in_window(tab: BrowserTab, box: BoundingBox, x: F64, y: F64) -> Place {
  (page, scale) = (tab.bounding_box(css("html")), box.width / plan.width)
  Place { target: css("html"), x: box.x + x * scale - page.x, y: box.y + y * scale - page.y }
}

// Drags through the window, over points of the floor as it was at the press. It mustn't move.
fn drag_on_a_still_floor(tab: BrowserTab, pointer: Pointer, points: [(F64, F64)]) {
  before = floor_box(tab)
  for i, (x, y) in points {
    place = in_window(tab, before, x, y)
    if i == 0 { pointer.press(tab, place) } else { pointer.move(tab, place) }
    expect floor_box(tab) == before
  }

  pointer.let_go(tab)
}

// The pointer slips one pixel sideways while it's down.
fn erase_from_the_bottom(tab: BrowserTab, pointer: Pointer, x: F64, y: F64) {
  tab.click("Erase")
  scroll_to_the_bottom(tab)
  drag_on_a_still_floor(tab, pointer, [(x, y), (x + plan.width / floor_box(tab).width, y)])
}

test "at the bottom of the page, Erase takes the line that it was aimed at" {
  pointer = each(Pointer.mouse, :finger)
  tab = open_for(pointer, three_lines())
  erase_from_the_bottom(tab, pointer, 1500.0, 1000.0)
  expect lane_counts(tab) == ["A 81", "B 69"] and finales(tab)[2] == "never falls"
  expect tab.is_visible("170 dominoes to spare")
}

test "at the bottom of the page, Erase doesn't miss" {
  pointer = each(Pointer.mouse, :finger)
  tab = open_for(pointer, the_pair())
  erase_from_the_bottom(tab, pointer, 1700.0, 900.0)
  expect lane_counts(tab) == ["A 81"] and tab.is_visible("249 dominoes to spare")
}

// The plan that a drag leaves, which is then undone.
fn outcome_of(tab: BrowserTab, pointer: Pointer, points: [(F64, F64)]) -> Text? {
  drag_on_a_still_floor(tab, pointer, points)
  left = tab.stored(:local, "plan")
  if tab.is_enabled("Undo") { tab.press("ctrl+z") }
  left
}

test "every tool does the same at the bottom of the page as at the top, on a floor that stays put" {
  set_time_limit(120s)
  (pointer, seed) = each((Pointer.mouse, 0), (:mouse, 1), (:finger, 2), (:finger, 3))
  var rng = random.new(u64(seed))
  tab = open_for(pointer, three_lines())

  // All three lines have to be in sight.
  if pointer == :finger { tab.resize(1180, 960) }
  for tool in Tool.all {
    points = List.filled_by(3, _ => (F64(750 + rng.below(3) * 750), F64(600 + rng.below(3) * 200)))
    tab.click(palette.label(tool))
    scroll_to_the_bottom(tab)
    scrolled = outcome_of(tab, pointer, points)
    scroll_to_the_top(tab)
    expect outcome_of(tab, pointer, points) == scrolled
  }
}

// In one column, the advice is below the floor, and this wait does away with it.
test "the floor stays put when the press enters a number that shortens the page" {
  set_time_limit(120s)
  pointer = each(Pointer.mouse, :finger)
  tab = open_for(pointer, the_pair())
  tab.resize(1000, 1000)
  tab.click(each("Move", "Draw"))
  tab.type(wait_entry("B"), "1.6")
  scroll_to_the_bottom(tab)
  drag_on_a_still_floor(tab, pointer, [(1900.0, 1150.0), (2100.0, 1150.0)])
}

test "a notice above the floor stays until the pointer lets go" {
  pointer = each(Pointer.mouse, :finger)
  tab = open_for(pointer, the_pair())
  tab.store(:local, "plan", "[]")
  tab.reload()
  tab.type("In the box", "400")
  scroll_to_the_top(tab)
  expect tab.count(css(".app > .alert")) == 1
  drag_on_a_still_floor(tab, pointer, [(1900.0, 1150.0), (2100.0, 1150.0)])
  expect tab.count(css(".app > .alert")) == 0
}

test "the page is only as long as it needs to be, once the pointer has let go" {
  pointer = each(Pointer.mouse, :finger)
  tab = open_for(pointer, three_lines())
  erase_from_the_bottom(tab, pointer, 1500.0, 1000.0)
  height = tab.bounding_box(css(".app")).height
  tab.reload()
  expect tab.bounding_box(css(".app")).height == height
}

test "a number that's entered by the keyboard takes the notice away at once" {
  tab = open_for(:mouse, the_pair())
  tab.store(:local, "plan", "[]")
  tab.reload()
  expect tab.count(css(".app > .alert")) == 1
  enter(tab, "In the box", "400")
  expect tab.count(css(".app > .alert")) == 0
}
