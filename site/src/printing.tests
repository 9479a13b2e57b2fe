import test_tabs { css, open_tab, wait }

with test_tabs

test "the whole floor is printed, though it's zoomed in on the screen" {
  tab = open_tab("/")
  tab.click("Zoom in")
  wait(1s)
  tab.click("Print")
  tab.set_printing(true)
  expect tab.bounding_box(css("#floor")).width <= tab.bounding_box(css(".frame")).width
}
