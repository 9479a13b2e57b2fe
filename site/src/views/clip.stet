// One line's lane on the timeline.
import icons { Icon }
import ../rules/report { LineReport, Outcome }
import ../rules/sweep { Sweep }
import ../rules/words
import ../state/edits
import ../state/gesture { Stretch }
import ../state/playhead
import ../state/saved
import ../state/selection
import ../state/shown
import ./letter { Letter }
import ./shapes

pub fn percent(beats: Int, span: Int) -> F64 { 100.0 * F64(beats) / F64(max(span, 1)) }

pub view Lane(line: LineReport, span: Int) {
  live start = line.sweep.start()
  live end = line.sweep.end()
  live lacking = saved.shortages.first_where(it => it.number == line.number)?.pieces

  <li
    class="lane tone-{shapes.tone(line.number)}"
    class.stray={line.outcome is :never_falls}
    class.cramped={@lacking is not none}
    class.selected={selection.line?.number == line.number}
    data-line={line.number}
  >
    <span class="name">
      <Letter number={line.number}/>" {line.sweep.pieces}"
    </span>
    <div
      class="track"
      on.pointerdown={press(event, line, span)}
      on.pointermove={follow(event, span)}
      on.pointerup={gesture.finish(event)}
      on.pointercancel={gesture.cancel()}
    >
      <div
        class="clip"
        style.left="{percent(@start, span)}%"
        style.width="{percent(@end - @start, span)}%"
      >
        if line.detour > 0 {
          <span class="detour" style.width="{percent(line.detour, line.sweep.pieces)}%">
            <span class="added">"+{line.detour}"</span>
          </span>
        }
        if line.sweep.is_head_on() { <SecondFront sweep={line.sweep}/> }
      </div>
      if shown.proposed_detour(line.index) is some(pieces) {
        added = pieces - line.detour
        <div
          class="proposal"
          style.left="{percent(@end, span)}%"
          style.width="{percent(added, span)}%"
        >
          if percent(added, span) > 14.0 { "+{added}" }
        </div>
      }
      <div class="after" style.left="{percent(@end, span)}%">
        <Handle line={line}/>
        <Ending outcome={line.outcome}/>
        if @lacking is some(pieces) {
          <span class="lacking" role="img" aria-label="Needs room for {pieces} more">
            <Icon name={icons.triangle_alert}/><span>"Needs room for {pieces} more"</span>
          </span>
        }
      </div>
    </div>
  </li>
}

fn beat_under(event: PointerEvent, span: Int) -> F64 { event.x / event.width * F64(span) }

// A drag stretches the clip that it starts on. Anywhere else in the lane, it scrubs.
fn press(event: PointerEvent, line: LineReport, span: Int) {
  if event.target_is_self {
    gesture.begin(event, :scrub)
    follow(event, span)
  } else {
    selection.select(line.number)
    gesture.begin(event, :stretch(Stretch {
      line: line.index,
      grabbed_at: beat_under(event, span),
      span,
    }))
  }
}

fn follow(event: PointerEvent, span: Int) {
  match gesture.of(event) else return {
    :scrub => playhead.scrub_to(beat_under(event, span).round().to_int_clamped())
    :stroke(_) => {}
    :stretch(held) =>
      stretch(held.line, (beat_under(event, span) - held.grabbed_at).round().to_int_clamped())
  }
}

fn stretch(line: Size, beats: Int) {
  if beats == 0 { return gesture.preview(saved.plan) }
  design = saved.laid.design
  end = sweep.sweeps(design.network())[line].end()
  gesture.preview(saved.with_detour(line, design.detour_ending_at(line, end + beats)))
}

// The grip at a clip's end, which also takes the keys.
view Handle(line: LineReport) {
  <span
    class="handle"
    class.fixed={shown.room_on(line) == 0}
    role="slider"
    tabindex="0"
    aria-label="Detour on line {words.line_name(line.number)}"
    aria-valuemin="0"
    aria-valuemax={shown.room_on(line)}
    aria-valuenow={line.detour}
    aria-valuetext={words.dominoes(line.detour)}
    on.focus={selection.select(line.number)}
    on.keydown={
      pieces: Int = match event.key {
        "ArrowRight" | "ArrowUp" => line.detour + 1
        "ArrowLeft" | "ArrowDown" => line.detour - 1
        "PageUp" => line.detour + 10
        "PageDown" => line.detour - 10
        "Home" => 0
        "End" => shown.room_on(line)
        else => return
      }
      event.prevent_default()
      edits.commit(saved.with_detour(line.index, pieces))
    }
  ></span>
}

// The part of a clip in which a second front is coming the other way.
view SecondFront(sweep: Sweep) {
  live joins_at = max(sweep.head else 0, sweep.tail else 0)

  <span
    class="second-front"
    style.width="{percent(sweep.end() - @joins_at, sweep.end() - sweep.start())}%"
  ></span>
}

view Ending(outcome: Outcome) {
  match outcome {
    :topples(tower) => <span class="ending tower"><Icon name={icons.flag}/>"Tower {tower}"</span>
    :head_on(_) => <span class="ending"><Icon name={icons.zap}/>"Head on"</span>
    :never_falls => <span class="ending">
      <Icon name={icons.triangle_alert}/>{outcome.sentence()}
    </span>
    :sets_off(_) | :too_late | :dead_end => <span class="ending quiet">{outcome.sentence()}</span>
  }
}
