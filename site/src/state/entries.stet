// What's typed in an entry counts before a pointer does anything to the run. A mouse's press would
// leave the entry by itself, but a finger's wouldn't.
import browser

pub fn leave_any() {
  if document.query_selector("label input:focus") is some(entry) { leave(entry) }
}

// Stet refuses a bad number as its entry is left, but here it only reads the number afterward. So
// an entry that turns out to hold one is left a second time.
action leave(entry: HTMLInputElement) {
  overlap if running

  entry.blur()
  await next_draw()
  if entry.validity.valid { return }
  entry.focus(prevent_scroll: true)
  entry.blur()
}
