// The run in time, with a clip for each line and a ruler to scrub along.
import ../state/gesture
import ../state/playhead
import ../state/saved
import ../state/shown
import ./clip { Lane, percent }
import ./line_bar { LineBar }
import ./transport { Transport }
import ./waits { Waits }

// How many beats the timeline is wide. There's room on the right for a clip's label.
live span = if gesture.drag is some(:stretch(held)) {
  held.span
} else {
  max(playhead.end, shown.sweeps.map(it => it.end()).max() else 0) * 6 / 5 + 8
}

// The ruler has about ten marks, at round numbers of seconds.
live marks = {
  seconds = saved.supplies.seconds(F64(@span))
  var step = 0.01
  while seconds / step > 50.0 { step *= 10.0 }
  step *= [1.0, 2.0, 5.0].first_where(factor => seconds / (step * factor) <= 10.0) else 5.0
  List.filled_by((seconds * 0.96 / step).ceil().to_int_clamped(1), i => (step * F64(i)).round_to(2))
}

pub view Timeline() {
  <section class="timeline panel" aria-label="Timeline">
    <header><Transport/><LineBar/></header>
    if shown.lines.is_empty() {
      <p class="nothing">"Each line that you draw becomes a clip here."</p>
    } else {
      <div class="scroller">
        <div class="lanes">
          <Ruler/>
          <ol>
            for line in shown.lines { <Lane line={line} span={@span}/> }
          </ol>
          <div class="overlay" aria-hidden="true">
            for tower in shown.towers {
              beat = tower.beat else continue
              if beat > @span { continue }
              <div class="tower-falls" style.left="{percent(beat, @span)}%"></div>
            }
            <div class="playhead" style.left="{100.0 * playhead.position / F64(@span)}%"></div>
          </div>
        </div>
      </div>
    }
    <Waits/>
  </section>
}

view Ruler() {
  <div class="ruler">
    for i, seconds in @marks key i {
      <span style.left="{100.0 * seconds * saved.supplies.beats_a_second() / F64(@span)}%">
        "{seconds} s"
      </span>
    }
    <input
      type="range"
      aria-label="Scrub"
      aria-valuetext="{saved.supplies.seconds(playhead.position).to_fixed(2)} seconds"
      min="0"
      max={@span}
      value={max(playhead.beat, 0)}
      on.input={playhead.scrub_to(value)}
    />
  </div>
}
