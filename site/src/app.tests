import test_tabs { css, open_tab, wait }
import ./helpers { drawn }

with test_tabs

test "each line is drawn with as many dominoes as its tag says" {
  tab = open_tab("/")
  tags = tab.texts(css(".tag"))
  expect tags.size == 7
  for i, name in ["A", "B", "C", "D", "E", "F", "G"] {
    expect tags[i] == "{name} {drawn(tab, i + 1, "standing")}"
  }

  // Line A is 35 cm long, which is 14 steps between its two spots.
  expect tags[0] == "A 13"
}

test "the run plays at the trial's speed, and ends with everything down" {
  tab = open_tab("/")
  expect tab.texts(css(".down")) == ["0 of 246 down"]
  tab.click("Topple")
  wait(1s)

  // By beat 24, line A and its fork are down, and ten of each branch.
  expect [1, 2, 3, 4, 5].map(line => drawn(tab, line, "fallen")) == [13, 10, 10, 10, 0]
  expect tab.count(css(".front")) == 3
  wait(4s)
  expect tab.is_visible("246 of 246 down") and tab.is_visible("Topple")
  expect tab.count(css(".front")) == 0 and tab.count(css(".clash")) == 1
  tab.click("Stand them up")
  expect tab.is_visible("0 of 246 down") and drawn(tab, 1, "standing") == 13
}

test "slow motion takes four times as long, and pausing holds the run" {
  tab = open_tab("/")
  tab.click("¼×")
  tab.click("Topple")
  wait(2s)
  tab.click("Pause")
  wait(1s)
  expect drawn(tab, 1, "fallen") == 12
}

test "the page fits a phone" {
  tab = open_tab("/")
  tab.resize(360, 740)
  tab.focus("Detour on line B")
  expect not tab.overflows_horizontally(css("html"))
}
