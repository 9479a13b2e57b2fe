// The short trial that gives the falling speed, and the sizes that the counts depend on.
import icons { Icon }
import widgets/toasts
import ../rules/supplies { Hundredths, Supplies, TrialTime }
import ../state/edits
import ../state/saved

pub view Trial() {
  live now = saved.supplies

  <section class="panel trial" aria-label="Trial">
    <h2>"{@now.beats_a_second().to_fixed(1)} dominoes a second"</h2>
    <p class="muted">
      "Time a short line, from the first domino to the last. This one runs at {@now.cm_a_second().to_fixed(0)} cm a second."
    </p>
    <div class="fields">
      <label>
        "Dominoes in trial"
        <input
          inputmode="numeric"
          value={@now.trial_pieces}
          on.change={edits.resupply(Supplies { ..@now, trial_pieces: value })}
        />
      </label>
      <div class="timed">
        <label>
          "Seconds"
          <input
            inputmode="decimal"
            value={@now.trial_seconds}
            on.change={edits.resupply(Supplies { ..@now, trial_seconds: value })}
          />
        </label>
        <Stopwatch/>
      </div>
      <label data-tip="From the front of one domino to the front of the next">
        "Spacing, mm"
        <input
          inputmode="numeric"
          value={@now.spacing_mm}
          on.change={edits.resupply(Supplies { ..@now, spacing_mm: value })}
        />
      </label>
      <label data-tip="The floor is half as deep as it's wide">
        "Floor width, cm"
        <input
          inputmode="numeric"
          value={@now.floor_cm}
          on.change={edits.resupply(Supplies { ..@now, floor_cm: value })}
        />
      </label>
    </div>
  </section>
}

view Stopwatch() {
  var started_ms: F64? = none
  live label = if @started_ms is none { "Start the stopwatch" } else { "Stop the stopwatch" }

  fn press(now_ms: F64) {
    if @started_ms.take() is some(start) { record(now_ms - start) } else { @started_ms = now_ms }
  }

  <button
    class="icon"
    class.primary={@started_ms is not none}
    aria-label={@label}
    data-tip={@label}
    on.click={press(event.time_stamp)}
  >
    <Icon name={if @started_ms is none { icons.timer } else { icons.square }}/>
  </button>
}

fn record(ms: F64) {
  if TrialTime.of(Hundredths.units((ms / 10.0).round().to_int_clamped())) is some(trial_seconds) {
    edits.resupply(Supplies { ..saved.supplies, trial_seconds })
  } else {
    toasts.show("A trial has to take from 0.1 to 99 seconds. Time it again.", kind: :warning)
  }
}
