// Hears what the pointers do anywhere in the window, ahead of the views' handlers, and tells the
// files that have the rules: gesture.stet, hold.stet and entries.stet.
import browser
import ./entries
import ./gesture
import ./hold

pub fn listen(page: HTMLElement) {
  window.on_pointerdown(event => press(event, page), capture: true)
  window.on_pointerup(event => hold.lift(event), capture: true)
  window.on_pointercancel(event => hold.lift(event), capture: true)
  window.on_blur(_ => leave_the_window())

  // A mouse's press enters what has been typed before any listener hears of the press itself.
  window.on_change(_ => hold.for_a_moment(page), capture: true)
}

fn press(event: browser.PointerEvent, page: HTMLElement) {
  gesture.hear_of_press(event)
  if not is_on_the_run(event) { return }

  // Leaving an entry can change the page, so that's held first.
  hold.press(event, page)
  entries.leave_any()
}

// Whether a press is on the floor, or on the timeline's lanes or ruler.
fn is_on_the_run(event: browser.PointerEvent) -> Bool {
  event.target?.as<Element>()?.closest("#floor, .lanes") is not none
}

// A button that's let go in another window is never reported.
fn leave_the_window() {
  gesture.cancel()
  hold.let_go()
}
