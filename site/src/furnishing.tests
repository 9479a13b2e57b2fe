import test_tabs { BrowserTab, css }
import ./helpers { drag_through, enter, lane_counts, open_empty_floor, start_over, tap_with }

with test_tabs

fn furnish(tab: BrowserTab, from: (Int, Int), to: (Int, Int)) {
  tab.click("Furniture")
  drag_through(tab, [from, to])
}

// Each piece's left, top, width and height.
fn furniture(tab: BrowserTab) -> List<Text> {
  List.filled_by(tab.count(css(".furniture")), i => {
    piece = css("#floor :nth-child({i + 1} of .furniture)")
    ["x", "y", "width", "height"].map(name => tab.attribute(piece, name) else "").join(" ")
  })
}

test "furniture is dragged out, moved and erased, and each is one step to undo" {
  tab = open_empty_floor()
  furnish(tab, (600, 500), (200, 200))
  furnish(tab, (500, 400), (2500, 700))
  furnish(tab, (900, 900), (1400, 940))
  both: List<Text> = ["200 200 400 300", "500 400 1900 300"]
  expect furniture(tab) == both

  // Where they overlap, the later one is on top.
  tab.click("Move")
  drag_through(tab, [(550, 450), (500, 500), (450, 650)])
  expect furniture(tab) == [both[0], "400 600 1900 300"]
  tap_with(tab, "Erase", 300, 300)
  expect furniture(tab) == ["400 600 1900 300"]
  for _ in 0..2 { tab.click("Undo") }

  expect furniture(tab) == both
  tab.click("Undo")
  expect furniture(tab) == both[..1]
}

test "a line or a spot that's on furniture is what's moved or erased" {
  tab = open_empty_floor()
  furnish(tab, (100, 300), (1500, 900))
  tab.click("Draw")
  drag_through(tab, [(200, 600), (1200, 600)])
  tab.click("Move")
  drag_through(tab, [(1200, 600), (700, 600)])
  expect lane_counts(tab) == ["A 19"]
  tap_with(tab, "Erase", 500, 600)
  expect lane_counts(tab).is_empty() and furniture(tab) == ["100 300 1400 600"]
}

test "furniture is saved, printed, scaled and put aside, even on an empty floor" {
  tab = open_empty_floor()
  furnish(tab, (200, 200), (600, 500))
  enter(tab, "Floor width, cm", "480")
  start_over(tab, "Three towers")
  expect furniture(tab).is_empty()
  start_over(tab, "Bring back my last run")
  tab.reload()
  tab.set_printing(true)
  expect furniture(tab) == ["200 200 400 300"] and tab.is_visible(css(".furniture"))
}
