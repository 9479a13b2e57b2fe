import test_tabs { css, open_tab }
import ./helpers { open_empty_floor, start_over }

with test_tabs

test "the list gives every line's count, and the sum of them all" {
  tab = open_tab("/")
  tab.click("Use these detours")
  cells = tab.texts(css(".piece-list td"))
  expect cells[6..12] == ["B", "74", "48", "26", "0.56 s to 3.52 s", "Topples tower 1"]
  expect cells[30..36] == ["F", "44", "44", "0", "1.92 s to 3.24 s", "Meets head on, 33 + 11"]
  expect tab.texts(css(".piece-list td:nth-child(2)")) == ["13", "74", "74", "33", "21", "44", "18"]
  expect tab.texts(css(".sum"))
    == ["277 in lines + 4 for pushes and joints + 27 in towers = 308 dominoes, set 25 mm apart."]
}

test "the list is sorted by a click on its heading, and the lanes keep their order" {
  tab = open_tab("/")
  for order in ["AGEDCFB", "BFCDEGA"] {
    tab.click(css(".piece-list th button", text: "Dominoes"))
    expect tab.texts(css(".piece-list .letter")).join("") == order
    expect tab.texts(css(".lane .letter")).join("") == "ABCDEFG"
  }
}

test "a stray line is counted, though it never falls" {
  tab = open_tab("/")
  start_over(tab, "Two hands and a stray line")
  expect tab.texts(css(".piece-list td"))[30..]
    == ["F", "28", "28", "0", "Never", "Nothing topples it"]
}

test "an empty floor needs no dominoes" {
  tab = open_empty_floor()
  expect tab.is_visible("There are no lines yet.") and tab.is_visible("350 dominoes to spare")
}

test "a printout has the floor and the list, and no controls" {
  tab = open_tab("/")
  tab.set_printing(true)
  expect tab.is_visible(css("#floor")) and tab.is_visible("Counting out")
  expect not tab.is_visible("Topple") and not tab.is_visible("Draw")
}

test "the whole list fits a phone's screen" {
  tab = open_tab("/")
  tab.resize(each(320, 390), 740)
  panel = tab.bounding_box(css(".piece-list"))
  cells = tab.bounding_boxes(css(".piece-list td"))
  expect cells.size == 7 * 6
  expect cells.all(
    it => it.width > 0.0 and it.x >= panel.x and it.x + it.width <= panel.x + panel.width
  )
  expect tab.is_visible("Meets head on, 33 + 11")
}

// A sheet of A4 is about this wide, between its margins.
test "on paper, what happens to each line takes one row of text" {
  tab = open_tab("/")
  tab.resize(700, 1000)
  tab.set_printing(true)
  sentences = tab.bounding_boxes(css(".piece-list td:last-child span"))
  panel = tab.bounding_box(css(".piece-list"))
  expect sentences.size == 7
  expect sentences.all(it => it.height < 25.0 and it.x + it.width <= panel.x + panel.width)
}
