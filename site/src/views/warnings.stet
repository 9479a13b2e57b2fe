// What would go wrong if the run were built as it's drawn.
import icons { Icon }
import ../rules/network { Count }
import ../rules/report
import ../rules/words
import ../state/saved
import ../state/shown

live stray_names = report.strays(shown.lines).map(it => words.line_name(it))

live crossing_names = names_of(shown.crossed.flat_map(it => it.lines))
live squeezed_names = names_of(shown.squeezed.flat_map(it => it.lines))
live obstructed_names = shown.obstructed.names(shown.plan)
live overtaken = report.overtaken(shown.run)

pub view Warnings() {
  if not @stray_names.is_empty() {
    <p class="caution stray">
      <Icon name={icons.triangle_alert}/>
      if shown.plan.spots.any(spot => spot.role == :push) {
        "Nothing topples {lines(@stray_names)}. Draw a line there from one that falls, or add a push."
      } else {
        "There's no push, so nothing falls. Add one with the Push tool."
      }
    </p>
  }
  if not @crossing_names.is_empty() {
    <p class="caution">
      <Icon name={icons.circle_alert}/>
      "There's a crossing on {lines(@crossing_names)}. The times assume that you build a bridge there."
    </p>
  }
  if not @squeezed_names.is_empty() {
    <p class="caution">
      <Icon name={icons.circle_alert}/>
      "There's too little room between dominoes on {lines(@squeezed_names)}. Move them apart, or they'll knock each other over."
    </p>
  }
  if not @obstructed_names.is_empty() {
    <p class="caution">
      <Icon name={icons.circle_alert}/>
      "Furniture is in the way of {@obstructed_names}. Move it, or go round it."
    </p>
  }
  for push in @overtaken {
    names = names_of(shown.plan.lines_at(push.spot))
    <p class="caution">
      <Icon name={icons.circle_alert}/>
      "A front topples the push on {lines(names)} at {words.time(saved.supplies, push.beat)}, before its hand comes."
    </p>
  }
}

fn names_of(numbers: [Count]) -> List<Text> {
  Set.of(numbers).keys().sorted().map(it => words.line_name(it))
}

fn lines(names: [Text]) -> Text { words.named("line", names) }
