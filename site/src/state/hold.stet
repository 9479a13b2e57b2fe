// Keeps the floor and the timeline still under a pointer, from its press until it lets go.
//
// A press can take a lane, a row or the advice off the page. If that's scrolled to the bottom, the
// browser would then move everything down, and the pointer would be on something else.
import browser
import ./saved

// What the page was like before the press. The notice is the one above the floor.
pub data Hold { page_height: F64, has_notice: Bool }

pub var held: Hold? = none
var holder: Int? = none

// These listeners run ahead of the views' handlers.
pub fn listen(page: HTMLElement) {
  window.on_change(_ => hold_for_a_moment(page), capture: true)
  window.on_pointerdown(event => press(event, page), capture: true)
  window.on_pointerup(event => lift(event), capture: true)
  window.on_pointercancel(event => lift(event), capture: true)
  window.on_blur(_ => let_go())
}

// A mouse's press enters what has been typed before any listener hears of the press itself.
action hold_for_a_moment(page: HTMLElement) {
  restart if running

  hold(page)
  await sleep(0s)
  if @holder is none { let_go() }
}

// Whether a press is on the floor, or on the timeline's lanes or ruler.
pub fn is_on_the_run(event: browser.PointerEvent) -> Bool {
  event.target?.as<Element>()?.closest("#floor, .lanes") is not none
}

fn press(event: browser.PointerEvent, page: HTMLElement) {
  if not is_on_the_run(event) or not event.is_primary or event.button != 0 { return }
  hold(page)
  @holder = event.pointer_id
}

fn hold(page: HTMLElement) {
  if @held is not none { return }
  page_height = page.get_bounding_client_rect().height
  @held = Hold { page_height, has_notice: saved.is_unreadable }
}

fn lift(event: browser.PointerEvent) {
  if event.pointer_id == @holder { let_go() }
}

fn let_go() { (@held, @holder) = (none, none) }
