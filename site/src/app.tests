import test_tabs { css, open_tab, wait }
import ./helpers { drag_through, drawn, hold_through, lane_counts, point_at, tap_with }

with test_tabs

test "each line is drawn with as many dominoes as its tag says" {
  tab = open_tab("/")
  tags = tab.texts(css(".tag"))
  expect tags.size == 7
  for i, name in ["A", "B", "C", "D", "E", "F", "G"] {
    expect tags[i] == "{name} {drawn(tab, i + 1, "standing")}"
  }

  // Line A is 35 cm long, which is 14 steps between its two spots.
  expect tags[0] == "A 13"
}

test "the run plays at the trial's speed, and ends with everything down" {
  tab = open_tab("/")
  expect tab.texts(css(".down")) == ["0 of 246 down"]
  tab.click("Topple")
  wait(1s)

  // By beat 24, line A and its fork are down, and ten of each branch.
  expect [1, 2, 3, 4, 5].map(line => drawn(tab, line, "fallen")) == [13, 10, 10, 10, 0]
  expect tab.count(css(".front")) == 3
  wait(4s)
  expect tab.is_visible("246 of 246 down") and tab.is_visible("Topple")
  expect tab.count(css(".front")) == 0 and tab.count(css(".clash")) == 1
  tab.click("Stand them up")
  expect tab.is_visible("0 of 246 down") and drawn(tab, 1, "standing") == 13
}

test "slow motion takes four times as long, and pausing holds the run" {
  tab = open_tab("/")
  tab.click("¼×")
  tab.click("Topple")
  wait(2s)
  tab.click("Pause")
  wait(1s)
  expect drawn(tab, 1, "fallen") == 12
}

test "the page fits a phone" {
  tab = open_tab("/")
  tab.resize(360, 740)
  tab.focus("Detour on line B")
  expect not tab.overflows_horizontally(css("html"))
}

test "the keys step through the run, pick a tool and undo" {
  tab = open_tab("/")
  for key in ["l", "l", "l", "j"] { tab.press(key) }
  expect drawn(tab, 1, "fallen") == 2
  tab.press("e")
  expect tab.attribute("Erase", "aria-pressed") == "true"
  tab.click("Use these detours")
  tab.press("ctrl+z")
  expect lane_counts(tab)[1] == "B 48"
  tab.press("ctrl+shift+z")
  expect lane_counts(tab)[1] == "B 74"
}

test "the page keys stretch by ten, each tool has its key, and a new line takes a free name" {
  set_time_limit(120s)
  tab = open_tab("/")
  for key in ["pageup", "pageup", "pagedown"] { tab.press_in("Detour on line B", key) }

  expect lane_counts(tab)[1] == "B 58" and tab.is_visible("94 dominoes to spare")
  for _ in 0..2 { tab.press_in("Detour on line B", "pagedown") }

  expect lane_counts(tab)[1] == "B 48"
  for (key, tool) in [
    ("m", "Move"), ("p", "Push"), ("t", "Tower"), ("f", "Furniture"), ("d", "Draw"),
  ] {
    tab.press(key)
    expect tab.texts(css(".palette-tools [aria-pressed='true']")) == [tool]
  }

  tap_with(tab, "Erase", 1100, 240)
  tab.click("Draw")
  drag_through(tab, [(200, 100), (700, 100)])
  expect lane_counts(tab)[1] == "B 19" and tab.is_visible("131 dominoes to spare")
  expect tab.texts(css(".lane[data-line='2'] .ending")) == ["Nothing topples it"]
}

test "Undo in the middle of a drag calls the drag off" {
  tab = open_tab("/")
  hold_through(tab, [(200, 100), (1000, 100)])
  tab.pointer_up()
  tab.click("Move")
  hold_through(tab, [(1000, 100), (1200, 100)])
  tab.press("ctrl+z")
  point_at(tab, 1300, 100)
  tab.pointer_up()
  expect lane_counts(tab).size == 7 and tab.is_disabled("Undo")
}

test "the help opens and closes" {
  tab = open_tab("/")
  tab.click("How it works")
  expect tab.is_visible("Topple or pause")
  tab.click("Got it")
  expect not tab.is_visible("Topple or pause")
}

test "random use never breaks the page" {
  set_time_limit(120s)
  open_tab("/").run_random_steps(60)
}
