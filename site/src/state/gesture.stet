// The one drag that's under way, whether it's on the floor or the timeline. Nothing is saved until
// it's let go, so one that's interrupted leaves no trace.
//
// Only one pointer drags at a time, since two mean a pinch or a slip.
// - A second finger, anywhere on the page, calls off the first one's drag. No finger begins another
//   until all have lifted.
// - Any other pointer that presses on the run during a drag calls that off, and begins none.
import browser
import ../rules/plan { Plan }
import ../rules/tools { Stroke }
import ./edits
import ./playhead
import ./saved

// `grabbed_at` is where the pointer went down, in beats. The timeline keeps its `span` meanwhile,
// or it would slide about under the pointer.
pub data Stretch { line: Size, grabbed_at: F64, span: Int }

pub type Drag = stretch(Stretch) | scrub | stroke(Stroke)

pub var drag: Drag? = none
var pointer = 0
var is_touch = false

// The plan as it would be if the drag ended now.
pub var draft: Plan? = none

// Whether the latest press was by a finger that came down while another was on the screen.
pub var is_pinch = false

// This hears of every press on the page, before any view does.
pub fn hear_of_press(event: browser.PointerEvent) {
  // No finger is the primary one again until all have lifted.
  @is_pinch = not event.is_primary
  if @is_pinch and @is_touch { cancel() }
}

pub fn begin(event: PointerEvent, begun: Drag) {
  is_second = @is_pinch or (@drag is not none and event.id != @pointer)
  cancel()
  if event.button == 0 and not is_second {
    (@drag, @pointer, @is_touch) = (begun, event.id, event.touch)
  }
}

// The drag that an event belongs to.
pub fn of(event: PointerEvent) -> Drag? {
  if event.id == @pointer { @drag } else { none }
}

pub fn carry_on(further: Drag) { @drag = further }

pub fn preview(plan: Plan) {
  if @draft is none and plan == saved.plan { return }
  playhead.rewind()
  @draft = plan
}

pub fn finish(event: PointerEvent) {
  if of(event) is none { return }
  edits.commit(@draft else saved.plan)
}

pub fn cancel() { (@drag, @draft) = (none, none) }
