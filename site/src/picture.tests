// These read back where things are drawn, and not only how many there are.
import test_tabs { BrowserTab, css, open_tab }
import ./helpers { drag_through, enter, open_empty_floor, open_with, places, start_over, tap_with }
import ./rules/examples { Example }
import ./rules/sketches { first_fork, hemmed_in_fork, plain_run, three_hands, with_random_waits }
import ./rules/supplies { Supplies }
import ./rules/vector { Area, Vector }

with test_tabs

// The left and right edges of each of line A's dominoes that are in one state.
fn edges(tab: BrowserTab, state: Str) -> List<(F64, F64)> {
  path = tab.attribute(css(".line[data-line='1'] .{state}"), "d") else panic("no line")
  path.split('M').list()[1..].map(domino => {
    corners = domino.split('L').list().filter_map(corner => corner.cut(' ').0.to_float())
    (corners.min() else panic("no corners"), corners.max() else panic("no corners"))
  })
}

// Line A has 39 dominoes, from x = 225 to 1175. Its second front comes in ten beats late.
test "dominoes fall away from their own front, and the star is where the fronts meet" {
  tab = open_empty_floor()
  drag_through(tab, [(200, 600), (1200, 600)])
  drag_through(tab, [(1450, 600), (1200, 600)])
  tap_with(tab, "Push", 1450, 600)
  tab.type("Scrub", "15")
  (standing, fallen) = (edges(tab, "standing"), edges(tab, "fallen"))
  expect standing.first() == (595.0, 605.0) and standing.last() == (1045.0, 1055.0)
  expect fallen.first() == (220.0, 241.5) and fallen.last() == (1158.5, 1180.0)
  tab.type("Scrub", "25")
  expect tab.attribute(css(".clash"), "transform") == "translate(837.5 600.0)"
}

// The beat at the left edge of each match, going by the lanes' own width.
fn beats_at(tab: BrowserTab, target: Str) -> List<F64> {
  lane = tab.bounding_box(css(".lane[data-line='1'] .track"))
  span = tab.attribute("Scrub", "max")?.to_float() else panic("no ruler")
  tab.bounding_boxes(target).map(box => ((box.x - lane.x) / lane.width * span).round())
}

test "the ruler, the playhead and the towers' marks are at their beats" {
  tab = open_tab("/")
  tab.type("Scrub", "40")
  expect tab.texts(css(".ruler span")) == ["0 s", "1 s", "2 s", "3 s", "4 s"]
  expect beats_at(tab, css(".ruler span")) == [0.0, 25.0, 50.0, 75.0, 100.0]
  expect beats_at(tab, css(".tower-falls")) == [63.0, 89.0, 53.0]
  expect beats_at(tab, css(".playhead")) == [40.0]
  expect beats_at(tab, css(".second-front")) == [70.0]
}

test "the squares keep their real size, and starting over keeps the measurements" {
  tab = open_tab("/")
  enter(tab, "Floor width, cm", "480")
  start_over(tab, "An empty floor")
  expect tab.value("Floor width, cm") == "480"
  expect tab.attribute(css(".tile:first-child"), "width") == "100"
}

// Where each match is on the floor, in the plan's units.
fn areas(tab: BrowserTab, target: Str) -> List<Area> {
  floor = tab.bounding_box(css("#floor"))
  tab.bounding_boxes(css(target)).map(box => {
    low = Vector { x: box.x - floor.x, y: box.y - floor.y }
    high = low + Vector { x: box.width, y: box.height }
    Area { low: low * (2400.0 / floor.width), high: high * (2400.0 / floor.width) }
  })
}

fn expect_clear_labels(tab: BrowserTab) {
  labels = areas(tab, ".tag, .caption, .scale")
  pictures = areas(tab, ".mat, .block, .pennant, .push, .joint")
  dominoes = List.filled_by(tab.count(css(".line")), i => places(tab, i + 1)).flat_map(it => it)
  for i, label in labels {
    expect label.low.x >= -1.0 and label.high.x <= 2401.0
    expect label.low.y >= -1.0 and label.high.y <= 1201.0
    expect not (labels[..i] + pictures).any(it => it.overlaps(label))
    expect dominoes.all(it => label.distance_to(it) > 12.0)
  }
}

test "tags and captions cover no domino, no spot and no other, with or without detours" {
  set_time_limit(120s)
  tab = open_with(
    each(
      Example.three_towers.plan(Supplies {}),
      Example.two_hands.plan(Supplies {}),
      first_fork(Supplies {}),
      hemmed_in_fork(),
      plain_run(12, Supplies {}),
      with_random_waits(three_hands(57, Supplies {}), 57, 200),
    )
  )

  expect_clear_labels(tab)
  tab.click("Use these detours")
  expect_clear_labels(tab)
  tab.resize(390, 800)
  expect_clear_labels(tab)
}
