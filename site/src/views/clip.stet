// One line's lane on the timeline.
import icons { Icon }
import ../rules/report { LineReport, Outcome }
import ../rules/sweep { Sweep }
import ../rules/words
import ./shapes

pub fn percent(beats: Int, span: Int) -> F64 { 100.0 * F64(beats) / F64(max(span, 1)) }

pub view Lane(line: LineReport, span: Int) {
  live (start, end) = (line.sweep.start(), line.sweep.end())

  <li
    class="lane tone-{shapes.tone(line.number)}"
    class.stray={line.outcome is :never_falls}
    data-line={line.number}
  >
    <span class="name"><b>{words.line_name(line.number)}</b>" {line.sweep.pieces}"</span>
    <div class="track">
      <div
        class="clip"
        style.left="{percent(@start, span)}%"
        style.width="{percent(@end - @start, span)}%"
      >
        if line.detour > 0 {
          <span class="detour" style.width="{percent(line.detour, line.sweep.pieces)}%">
            "+{line.detour}"
          </span>
        }
        if line.sweep.is_head_on() { <SecondFront sweep={line.sweep}/> }
      </div>
      <div class="after" style.left="{percent(@end, span)}%"><Ending outcome={line.outcome}/></div>
    </div>
  </li>
}

// The part of a clip in which a second front is coming the other way.
view SecondFront(sweep: Sweep) {
  live joins_at = max(sweep.head else 0, sweep.tail else 0)

  <span
    class="second-front"
    style.width="{percent(sweep.end() - @joins_at, sweep.end() - sweep.start())}%"
  ></span>
}

view Ending(outcome: Outcome) {
  match outcome {
    :topples(tower) => <span class="ending tower"><Icon name={icons.flag}/>"Tower {tower}"</span>
    :head_on(_) => <span class="ending"><Icon name={icons.zap}/>"Head on"</span>
    :never_falls => <span class="ending">
      <Icon name={icons.triangle_alert}/>{outcome.sentence()}
    </span>
    :sets_off(_) | :too_late | :dead_end => <span class="ending quiet">{outcome.sentence()}</span>
  }
}
