// Keeps the floor and the timeline still under a pointer, from its press until it lets go.
//
// A press can take a lane, a row or the advice off the page. If that's scrolled to the bottom, the
// browser would then move everything down, and the pointer would be on something else.
import browser
import ./saved

// What the page was like before the press. The notice is the one above the floor.
pub data Hold { page_height: F64, has_notice: Bool }

pub var held: Hold? = none
var holder: Int? = none

pub fn press(event: browser.PointerEvent, page: HTMLElement) {
  if not event.is_primary or event.button != 0 { return }
  hold(page)
  @holder = event.pointer_id
}

pub fn lift(event: browser.PointerEvent) {
  if event.pointer_id == @holder { let_go() }
}

pub fn let_go() { (@held, @holder) = (none, none) }

// Holds the page for a press that may be about to be reported, and lets go if none is.
pub action for_a_moment(page: HTMLElement) {
  restart if running

  hold(page)
  await sleep(0s)
  if @holder is none { let_go() }
}

fn hold(page: HTMLElement) {
  if @held is not none { return }
  page_height = page.get_bounding_client_rect().height
  @held = Hold { page_height, has_notice: saved.is_unreadable }
}
