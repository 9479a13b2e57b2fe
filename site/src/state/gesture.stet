// The one drag that's under way, whether it's on the floor or the timeline. Nothing is saved until
// it's let go, so one that's interrupted leaves no trace.
import ../rules/plan { Plan }
import ../rules/tools { Stroke }
import ./edits
import ./fingers
import ./playhead
import ./saved

// `grabbed_at` is where the pointer went down, in beats. The timeline keeps its `span` meanwhile,
// or it would slide about under the pointer.
pub data Stretch { line: Size, grabbed_at: F64, span: Int }

pub type Drag = stretch(Stretch) | scrub | stroke(Stroke)

pub var drag: Drag? = none
var pointer = 0
var is_touch = false

// The plan as it would be if the drag ended now.
pub var draft: Plan? = none

// A second pointer calls off the first one's drag, and a finger begins one only if it's alone.
// Anything else means a pinch or a slip.
pub fn begin(event: PointerEvent, begun: Drag) {
  is_second = fingers.is_extra or (@drag is not none and event.id != @pointer)
  cancel()
  if event.button == 0 and not is_second {
    (@drag, @pointer, @is_touch) = (begun, event.id, event.touch)
  }
}

// The drag that an event belongs to.
pub fn of(event: PointerEvent) -> Drag? {
  if event.id == @pointer { @drag } else { none }
}

pub fn carry_on(further: Drag) { @drag = further }

pub fn preview(plan: Plan) {
  if @draft is none and plan == saved.plan { return }
  playhead.rewind()
  @draft = plan
}

pub fn finish(event: PointerEvent) {
  if of(event) is none { return }
  edits.commit(@draft else saved.plan)
}

pub fn cancel() { (@drag, @draft) = (none, none) }

pub fn cancel_touch() {
  if @is_touch { cancel() }
}

// A button that's let go in another window is never reported.
task cancel_on_leaving {
  loop {
    await Window.wait_for(["blur"])
    cancel()
  }
}
