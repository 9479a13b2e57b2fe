// The tool that's in hand, and its use on the floor.
import ../rules/plan
import ../rules/tools { Aim, Stroke, Tool }
import ../rules/vector { Vector }
import ./gesture
import ./saved
import ./selection

// How far a pointer can miss by, in pixels on the screen.
const slack_pixels = 14.0

pub var tool = Tool.draw

// What a press would land on.
pub var hover: Aim? = none

pub fn pick(chosen: Tool) {
  gesture.cancel()
  @tool = chosen
}

// The floor may be drawn at any size.
fn point_of(event: PointerEvent) -> Vector {
  Vector { x: event.x, y: event.y } * (plan.width / event.width)
}

fn slack_of(event: PointerEvent) -> F64 { slack_pixels * plan.width / event.width }

fn aim_of(event: PointerEvent) -> Aim {
  tools.aim(saved.plan, saved.laid, point_of(event), slack_of(event))
}

pub fn press(event: PointerEvent) {
  @hover = none
  aimed = aim_of(event)

  // With Move, the frame round the floor gets the presses that pan or zoom it.
  if @tool == :move and (aimed.thing == :floor or gesture.is_pinch) {
    gesture.cancel()
    return selection.select(none)
  }

  event.stop_propagation()
  gesture.begin(event, :stroke(Stroke(@tool, point_of(event), aimed, slack_of(event))))
  follow(event)
}

pub fn follow(event: PointerEvent) {
  if gesture.drag is none { @hover = aim_of(event) }
  some(:stroke(begun)) = gesture.of(event) else return
  var stroke = begun
  stroke.extend(point_of(event), aim_of(event))
  gesture.preview(stroke.applied_to(saved.plan))
  gesture.carry_on(:stroke(stroke))
}

pub fn release(event: PointerEvent) {
  some(:stroke(stroke)) = gesture.of(event) else return
  is_choosing = stroke.is_tap() and stroke.tool is :draw | :move
  if is_choosing and stroke.first.thing is :line(line) {
    selection.select(saved.plan.lines[line].number)
  } else {
    selection.select(none)
  }

  gesture.finish(event)
}

pub fn leave() { @hover = none }
