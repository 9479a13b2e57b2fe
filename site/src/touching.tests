// Several fingers on the screen at once.
import random
import test_tabs { BrowserTab, css, wait }
import ./helpers {
  Place, Pointer, drag_through, hold_through, lane_counts, on_floor, on_lane, open_with,
}
import ./rules/examples { Example }
import ./rules/supplies { Supplies }
import ./rules/tools { Tool }
import ./views/palette
import ./rules/plan

with test_tabs

fn open_three_towers() -> BrowserTab {
  open_with(Example.three_towers.plan(Supplies {}), has_touch: true)
}

fn put_down(tab: BrowserTab, finger: Int, at: Place) {
  tab.finger_down(at.target, at.x, at.y, finger: finger)
}

test "three fingers change nothing, and one alone works again afterward" {
  set_time_limit(120s)
  tab = open_three_towers()
  tab.tap(each("Erase", "Tower"))
  places = [on_floor(1000, 610), on_floor(1200, 850), on_floor(1100, 240)]

  // A finger's number puts it down, and its negative lifts it.
  for steps in [
    [1, 2, 3, -1, -2, -3],
    [1, 2, 3, -1, -3, -2],
    [1, 2, 3, -2, -1, -3],
    [1, 2, 3, -2, -3, -1],
    [1, 2, 3, -3, -1, -2],
    [1, 2, 3, -3, -2, -1],
    [1, 2, -2, 3, -3, -1],
    [1, 2, -1, 3, -2, -3],
  ] {
    for step in steps {
      if step > 0 { put_down(tab, step, places[step - 1]) } else { tab.finger_up(finger: -step) }
    }

    expect lane_counts(tab).size == 7 and tab.is_visible("104 dominoes to spare")
    expect tab.is_disabled("Undo")
  }

  tab.tap("Erase")
  drag_through(tab, [(1100, 240)], pointer: :finger)
  expect not lane_counts(tab).has("B 48") and tab.is_visible("152 dominoes to spare")
}

// Where a place on the floor is until that's zoomed in.
fn in_frame(tab: BrowserTab, x: F64, y: F64) -> Place {
  target = css(".zoomable-frame")
  scale = tab.bounding_box(target).width / plan.width
  Place { target, x: x * scale, y: y * scale }
}

test "once a second finger is down anywhere, nothing that any finger does changes the run" {
  set_time_limit(120s)
  tool = Tool.all[each(0..6)]
  var rng = random.new(u64(Int(tool)))
  tab = open_three_towers()
  tab.resize(1180, 1100)
  tab.tap(palette.label(tool))
  counts = lane_counts(tab)

  // A line, a joint, bare floor, a clip, and somewhere that's no part of the run.
  places = [
    in_frame(tab, 1100.0, 240.0),
    in_frame(tab, 1340.0, 610.0),
    in_frame(tab, 900.0, 800.0),
    on_lane(tab, 2, 40.0),
    Place { target: css("h1"), x: 10.0, y: 10.0 },
  ]

  for first in places {
    put_down(tab, 1, first)
    var down: List<Int> = [1]
    for finger in 2..=4 {
      at = places[rng.below(places.size)]
      put_down(tab, finger, at)
      down.push(finger)
      if rng.below(2) == 0 { tab.finger_up(finger: down.remove(rng.below(down.size - 1))) }
      if rng.below(3) > 0 {
        tab.finger_move(at.target, at.x + 80.0, at.y + 4.0, finger: finger)
      }

      expect lane_counts(tab) == counts
    }

    rng.shuffle(edit down)
    for finger in down { tab.finger_up(finger: finger) }

    expect tab.is_disabled("Undo")
    tab.press_in(css(".zoomable-frame"), "0")
    wait(1s)
  }
}

test "a pinch zooms in and changes nothing, even if its second finger lands on a line" {
  tab = open_three_towers()
  tab.tap("Move")
  (width, y) = (tab.bounding_box(css("#floor")).width, each(850.0, 610.0))
  put_down(tab, 1, in_frame(tab, 900.0, 800.0))
  put_down(tab, 2, in_frame(tab, 1200.0, y))
  to = in_frame(tab, 1700.0, 400.0)
  tab.finger_move(to.target, to.x, to.y, finger: 2)
  for finger in [2, 1] { tab.finger_up(finger: finger) }

  expect tab.bounding_box(css("#floor")).width > 2.0 * width and tab.is_disabled("Undo")
}

test "fingers that rest on the screen don't stop the mouse" {
  tab = open_three_towers()
  tab.tap("Erase")
  Pointer.mouse.press(tab, on_floor(1100, 240))
  for finger in [1, 2] {
    put_down(tab, finger, Place { target: css("h1"), x: F64(20 * finger), y: 10.0 })
  }

  Pointer.mouse.let_go(tab)
  expect tab.is_visible("152 dominoes to spare")
}

test "a finger on the floor calls off the mouse's drag, and begins none of its own" {
  tab = open_three_towers()
  tab.tap("Erase")
  hold_through(tab, [(1100, 240)])
  expect lane_counts(tab).size == 6
  drag_through(tab, [(1000, 610)], pointer: :finger)
  Pointer.mouse.let_go(tab)
  expect lane_counts(tab).size == 7 and tab.is_disabled("Undo")
}
