// Steps and questions that the page tests share.
import test_tabs { BrowserTab, css }

// How many dominoes are drawn in one state, such as "standing", on the line that has this number.
pub fn drawn(tab: BrowserTab, line: Int, state: Str) -> Int {
  path = tab.attribute(css(".line[data-line='{line}'] .{state}"), "d") else ""
  path.bytes.count(byte => byte == 'M')
}
