// When the towers fall, and what would bring them together.
import icons { Icon }
import ../rules/advice { Obstacle }
import ../rules/design { Design }
import ../rules/shortage
import ../rules/words
import ../state/edits
import ../state/gesture
import ../state/saved
import ../state/shown
import ./letter { Letter }
import ./warnings { Warnings }

live last = shown.run.last_finale()

live headline: Text = match shown.finale {
  :no_towers => "No towers yet"
  :none_falls => "No tower falls"
  :one_falls => "One tower falls"
  :together(2) => "Both towers fall together!"
  :together(towers) => "All {towers} towers fall together!"
  :partly_together(falling, towers) => "{falling} of the {towers} towers fall together"
  :apart(beats) => "The towers fall {words.time(saved.supplies, beats)} apart"
}

pub view Finale() {
  <section class="panel finale" class.together={shown.is_together} aria-label="Finale">
    <h2 aria-live="polite">{@headline}</h2>
    <ul>
      for tower in shown.towers {
        <li class.stray={tower.beat is none}>
          <Icon name={icons.flag}/>
          <span>"Tower {tower.number} "</span>
          if tower.beat is some(beat) {
            if beat < @last {
              <small>"{words.time(saved.supplies, @last - beat)} early "</small>
            }
            <b>{words.time(saved.supplies, beat)}</b>
          } else {
            <b>"never falls"</b>
          }
        </li>
      }
    </ul>
    if shown.towers.size < 2 {
      <p class="muted">
        "Put a tower at the end of two or more lines, and see if they fall together."
      </p>
    }
    <Warnings/>
    // The advice is for the saved plan, so it's out of date during a drag.
    <div class="advice" class.stale={gesture.draft is not none}>
      match saved.advice.obstacle {
        some(:floor) => {
          <p class="trouble">"{Obstacle.floor.sentence()} {shortage.sentence(saved.shortages)}"</p>
          <p class="muted">"Spread the lines out, or move the last tower nearer."</p>
        }
        some(obstacle) => <p class="trouble">{obstacle.sentence()}</p>
        none => {}
      }
      if saved.advice.suggestion is some(suggestion) { <Suggestion suggestion={suggestion}/> }
    </div>
  </section>
}

view Suggestion(suggestion: Design) {
  live spread = suggestion.network().spread()
  live result = if @spread == 0 {
    "together"
  } else {
    "{words.time(saved.supplies, @spread)} apart"
  }

  <p class="offer">
    "With these detours they fall {@result}, with {words.dominoes(suggestion.tally().spare)} to spare."
  </p>
  <p class="changes">
    for line in saved.lines {
      change: Int = suggestion.detours[line.index] - line.detour
      if change == 0 { continue }
      <span class="change">
        <Letter number={line.number}/>
        " {if change > 0 { "+" } else { "−" }}{change.abs()}"
      </span>
    }
  </p>
  <button class="primary" on.click={edits.take_advice()}>
    <Icon name={icons.wand_sparkles}/>"Use these detours"
  </button>
}
