// Steps and questions that the page tests share.
import json
import test_tabs { BrowserTab, css, open_blank_tab, role }
import ./rules/plan { Plan }
import ./rules/vector { Vector }

// How many dominoes are drawn in one state, such as "standing", on the line that has this number.
pub fn drawn(tab: BrowserTab, line: Int, state: Str) -> Int {
  path = tab.attribute(css(".line[data-line='{line}'] .{state}"), "d") else ""
  path.bytes.count(byte => byte == 'M')
}

// The middle of each domino that's drawn standing on a line.
pub fn places(tab: BrowserTab, line: Int) -> List<Vector> {
  path = tab.attribute(css(".line[data-line='{line}'] .standing"), "d") else panic("no line")
  path.replace("Z", "").split('M').list()[1..].map(domino => {
    sides = domino.replace("L", " ").words().list().filter_map(it => it.to_float())
    Vector { x: sides[0] + sides[4], y: sides[1] + sides[5] } / 2.0
  })
}

// The beats at which a line's clip begins and ends, going by where it's drawn.
pub fn clip_beats(tab: BrowserTab, line: Int) -> (Int, Int) {
  style = tab.attribute(css(".lane[data-line='{line}'] .clip"), "style") else panic("no clip")
  span = tab.attribute("Scrub", "max")?.to_float() else panic("no ruler")
  percents = ["left: ", "width: "].filter_map(name => style.cut_text(name).1?.cut('%').0.to_float())
  beats = percents.map(percent => (percent * span / 100.0).round().to_int_clamped())
  (beats[0], beats[0] + beats[1])
}

// Each lane's name and count, such as "A 13".
pub fn lane_counts(tab: BrowserTab) -> List<Text> { tab.texts(css(".lane .name")) }

pub fn enter(tab: BrowserTab, field: Str, text: Str) {
  tab.type(field, text)
  tab.press("enter")
}

pub fn open_with(saved: Plan, has_touch: Bool = false) -> BrowserTab {
  tab = open_blank_tab()
  if has_touch { tab.add_touch_screen() }
  tab.store(:local, "plan", json.encode(saved))
  tab.visit("/")
  tab
}

pub fn start_over(tab: BrowserTab, choice: Str) {
  tab.click("Start over")
  tab.click(choice)
}

pub fn open_empty_floor(has_touch: Bool = false) -> BrowserTab {
  tab = open_blank_tab()
  if has_touch { tab.add_touch_screen() }
  tab.visit("/")
  start_over(tab, "An empty floor")
  tab
}

// Points at a place on the floor, which is given in millimeters of the usual floor.
pub fn point_at(tab: BrowserTab, x: Int, y: Int) { tab.point_at(css("#floor"), F64(x), F64(y)) }

pub type Pointer = mouse | finger

// A point of an element, as for `BrowserTab.point_at`.
pub data Place { target: Text, x: F64, y: F64 }

pub fn on_floor(x: Int, y: Int) -> Place { Place { target: css("#floor"), x: F64(x), y: F64(y) } }

pub fn on_lane(tab: BrowserTab, line: Int, beat: F64) -> Place {
  target = css(".lane[data-line='{line}'] .track")
  span = tab.attribute("Scrub", "max")?.to_float() else panic("no ruler")
  Place { target, x: tab.bounding_box(target).width * beat / span, y: 12.0 }
}

pub fn Pointer.press(self, tab: BrowserTab, at: Place) {
  if self == :finger { return tab.finger_down(at.target, at.x, at.y) }
  tab.point_at(at.target, at.x, at.y)
  tab.pointer_down()
}

pub fn Pointer.move(self, tab: BrowserTab, to: Place) {
  match self {
    :mouse => tab.point_at(to.target, to.x, to.y)
    :finger => tab.finger_move(to.target, to.x, to.y)
  }
}

pub fn Pointer.let_go(self, tab: BrowserTab) {
  match self {
    :mouse => tab.pointer_up()
    :finger => tab.finger_up()
  }
}

// Presses at the first of some places on the floor, and moves through the rest.
pub fn hold_through(tab: BrowserTab, places: [(Int, Int)], pointer: Pointer = :mouse) {
  for i, (x, y) in places {
    if i == 0 { pointer.press(tab, on_floor(x, y)) } else { pointer.move(tab, on_floor(x, y)) }
  }
}

// With one place, this is a tap.
pub fn drag_through(tab: BrowserTab, places: [(Int, Int)], pointer: Pointer = :mouse) {
  hold_through(tab, places, pointer: pointer)
  pointer.let_go(tab)
}

pub fn tap_with(tab: BrowserTab, tool: Str, x: Int, y: Int) {
  tab.click(tool)
  drag_through(tab, [(x, y)])
}

pub fn furnish(tab: BrowserTab, from: (Int, Int), to: (Int, Int)) {
  tab.click("Furniture")
  drag_through(tab, [from, to])
}

// The entry for the wait of the push that's at the end of a line.
pub fn wait_entry(line: Str) -> Text { css(".push-wait:has(.tone-{line.bytes[0] - 'A'}) input") }

// The entry for the selected line's detour.
pub fn detour_entry() -> Text { role(:field, "Detour") }

// When each tower falls, such as "3.28 s".
pub fn finales(tab: BrowserTab) -> List<Text> { tab.texts(css(".finale li b")) }

pub fn captions(tab: BrowserTab) -> List<Text> { tab.texts(css(".spot:has(.push) .caption")) }
