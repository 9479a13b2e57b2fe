// An entry for each push, which says how long its hand waits.
import ../rules/plan { Point, Spot }
import ../rules/words
import ../state/store
import ./shapes

// Where the push is whose entry has the focus.
pub var ringed: Point? = none

live places = store.saved.spots.map(spot => (spot.at, spot.role))

// An entry that's taken away, as by another tab, is never told that it has lost the focus.
task drop_the_ring {
  restart on @places

  @ringed = none
}

// These follow the saved plan, so that the page doesn't shift under a drag.
pub view Waits() {
  <div class="waits">
    for i, spot in store.saved.spots key (i, spot.at) {
      if spot.role == :push { <Entry index={i} push={spot}/> }
    }
  </div>
}

view Entry(index: Size, push: Spot) {
  live lines = store.saved.lines_at(index)
  live hand = store.supplies.beats_in(push.wait)
  live falls_at = store.saved_beats.get(index)

  <div class="push-wait" role="group" aria-labelledby="push-{index}">
    <p id="push-{index}">
      <b>
        if @lines.is_empty() { "Push with no line" } else { "Push at" }
      </b>
      for number in @lines {
        " " <b class="letter tone-{shapes.tone(number)}">{words.line_name(number)}</b>
      }
      <small>" {cm(push.at.x)} cm across, {cm(push.at.y)} cm down"</small>
    </p>
    <label>
      "Wait, s"
      <input
        inputmode="decimal"
        value={push.wait}
        on.change={store.set_wait(index, value)}
        on.focus={@ringed = push.at}
        on.blur={@ringed = none}
      />
    </label>
    if @falls_at is some(some(beat)) and beat < @hand {
      <small class="overtaken">
        "A front topples it first, at {words.time(store.supplies, beat)}."
      </small>
    }
  </div>
}

fn cm(units: Int) -> Text {
  (F64(units * store.supplies.floor_cm) / plan.width).to_fixed(0)
}
