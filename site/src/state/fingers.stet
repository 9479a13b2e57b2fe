// Where fingers differ from a mouse.
import browser
import ./gesture
import ./hold

// Whether the latest press was by a finger that came down while another was on the screen.
pub var is_extra = false

// This runs ahead of the views' handlers.
pub fn listen() { window.on_pointerdown(event => press(event), capture: true) }

fn press(event: browser.PointerEvent) {
  // No finger is the primary one again until all have lifted, wherever on the page they are.
  @is_extra = not event.is_primary
  if @is_extra { gesture.cancel_touch() }

  // A mouse's press leaves an entry, so what was typed there counts first. A finger's doesn't.
  if hold.is_on_the_run(event) and document.query_selector("label input:focus") is some(entry) {
    leave(entry)
  }
}

// Stet refuses a bad number as its entry is left, but here it only reads the number afterward. So
// an entry that turns out to hold one is left a second time.
action leave(entry: HTMLInputElement) {
  overlap if running

  entry.blur()
  await next_draw()
  if entry.validity.valid { return }
  entry.focus(prevent_scroll: true)
  entry.blur()
}
