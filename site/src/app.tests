import test_tabs { css, open_tab }
import ./helpers { drawn }

with test_tabs

test "each line is drawn with as many dominoes as its tag says" {
  tab = open_tab("/")
  tags = tab.texts(css(".tag"))
  expect tags.size == 7
  for i, name in ["A", "B", "C", "D", "E", "F", "G"] {
    expect tags[i] == "{name} {drawn(tab, i + 1, "standing")}"
  }

  // Line A is 35 cm long, which is 14 steps between its two spots.
  expect tags[0] == "A 13"
}
