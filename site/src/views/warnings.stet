// What would go wrong if the run were built as it's drawn.
import icons { Icon }
import ../rules/report
import ../rules/words
import ../state/saved
import ../state/shown

live strays = report.strays(shown.lines)
live crossed = shown.crossed.flat_map(it => it.lines)
live squeezed = shown.squeezed.flat_map(it => it.lines)
live obstructed = shown.obstructed.names(shown.plan)

pub view Warnings() {
  if not @strays.is_empty() {
    <Caution is_stray={true}>
      if shown.plan.spots.any(spot => spot.role == :push) {
        "Nothing topples {words.lines(@strays)}. Draw a line there from one that falls, or add a push."
      } else {
        "There's no push, so nothing falls. Add one with the Push tool."
      }
    </Caution>
  }
  if not @crossed.is_empty() {
    <Caution>
      "There's a crossing on {words.lines(@crossed)}. The times assume that you build a bridge there."
    </Caution>
  }
  if not @squeezed.is_empty() {
    <Caution>
      "There's too little room between dominoes on {words.lines(@squeezed)}. Move them apart, or they'll knock each other over."
    </Caution>
  }
  if not @obstructed.is_empty() {
    <Caution>"Furniture is in the way of {@obstructed}. Move it, or go round it."</Caution>
  }
  for push in shown.overtaken {
    lines = words.lines(shown.plan.lines_at(push.spot))
    <Caution>
      "A front topples the push on {lines} at {words.time(saved.supplies, push.beat)}, before its hand comes."
    </Caution>
  }
}

view Caution(children: view(), is_stray: Bool = false) {
  <p class="caution" class.stray={is_stray}>
    <Icon name={if is_stray { icons.triangle_alert } else { icons.circle_alert }}/>
    children()
  </p>
}
