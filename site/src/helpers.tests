// Steps and questions that the page tests share.
import test_tabs { BrowserTab, css }

// How many dominoes are drawn in one state, such as "standing", on the line that has this number.
pub fn drawn(tab: BrowserTab, line: Int, state: Str) -> Int {
  path = tab.attribute(css(".line[data-line='{line}'] .{state}"), "d") else ""
  path.bytes.count(byte => byte == 'M')
}

// The beats at which a line's clip begins and ends, going by where it's drawn.
pub fn clip_beats(tab: BrowserTab, line: Int) -> (Int, Int) {
  style = tab.attribute(css(".lane[data-line='{line}'] .clip"), "style") else panic("no clip")
  span = tab.attribute("Scrub", "max")?.to_float() else panic("no ruler")
  percents = style.split(' ').list().filter_map(word => word.cut('%').0.to_float())
  beats = percents.map(percent => (percent * span / 100.0).round().to_int_clamped())
  (beats[0], beats[0] + beats[1])
}

// Each lane's name and count, such as "A 13".
pub fn lane_counts(tab: BrowserTab) -> List<Text> { tab.texts(css(".lane .name")) }

pub fn enter(tab: BrowserTab, field: Str, text: Str) {
  tab.type(field, text)
  tab.press("enter")
}
