import test_tabs { BoundingBox, BrowserTab, css, open_tab, wait }

with test_tabs

test "the whole floor is printed, though it's zoomed in on the screen" {
  tab = open_tab("/")
  tab.click("Zoom in")
  wait(1s)
  tab.click("Print")
  tab.set_printing(true)
  expect tab.bounding_box(css("#floor")).width <= tab.bounding_box(css(".frame")).width
}

// Where the floor, the things on it and the list are on paper.
fn printout(tab: BrowserTab) -> List<BoundingBox> {
  tab.set_printing(true)
  boxes = tab.bounding_boxes(css(".frame, #floor, .standing, .tag, .caption, .piece-list tr, .sum"))
  tab.set_printing(false)
  boxes
}

type Look = zoom_and_pan | zoom_right_in | scrub | play | choose_a_line

test "the printout is the same, however the run was being looked at" {
  tab = open_tab("/")
  fresh = printout(tab)
  match each(Look.zoom_and_pan, :zoom_right_in, :scrub, :play, :choose_a_line) {
    :zoom_and_pan => for key in ["+", "left", "up"] { tab.press_in(css(".zoomable-frame"), key) }
    :zoom_right_in => for _ in 0..2 { tab.click("Zoom in") }
    :scrub => tab.type("Scrub", "70")
    :play => tab.click("Topple")
    :choose_a_line => tab.focus("Detour on line B")
  }

  wait(1s)
  tab.click("Print")
  expect printout(tab) == fresh
}

// A test's printout isn't split into sheets, so it can't see what a long list would run over.
test "nothing is printed after the list, and so the total and the spacing come before it" {
  tab = open_tab("/")
  tab.click("Start over")
  tab.click(each("Three towers", "Two hands and a stray line"))
  tab.set_printing(true)
  list = tab.bounding_box(css(".piece-list table"))
  expect tab.bounding_box(css(".sum")).y < list.y
  expect tab.bounding_boxes(css("h1, h2, p, li, svg")).all(box => box.y <= list.y + list.height)
}
