// An entry for each push, which says how long its hand waits.
import ../rules/plan { Point, Spot }
import ../rules/words
import ../state/edits
import ../state/saved
import ./letter { Letter }

// Where the push is whose entry has the focus.
pub var ringed: Point? = none

live places = saved.plan.spots.map(spot => (spot.at, spot.role))

// An entry that's taken away, as by another tab, is never told that it has lost the focus.
task drop_the_ring {
  restart on @places

  @ringed = none
}

// These follow the saved plan, so that the page doesn't shift under a drag.
pub view Waits() {
  <div class="waits">
    for i, spot in saved.plan.spots key (i, spot.at) {
      if spot.role == :push { <Entry index={i} push={spot}/> }
    }
  </div>
}

view Entry(index: Size, push: Spot) {
  live lines = saved.plan.lines_at(index)
  live toppled_at = saved.overtaken.first_where(it => it.spot == index)?.beat

  <div class="push-wait" role="group" aria-labelledby="push-{index}">
    <p id="push-{index}">
      <b>
        if @lines.is_empty() { "Push with no line" } else { "Push at" }
      </b>
      for number in @lines {
        " " <Letter number={number}/>
      }
      <small>" {cm(push.at.x)} cm across, {cm(push.at.y)} cm down"</small>
    </p>
    <label>
      "Wait, s"
      <input
        inputmode="decimal"
        value={push.wait}
        on.change={edits.set_wait(index, value)}
        on.focus={@ringed = push.at}
        on.blur={@ringed = none}
      />
    </label>
    if @toppled_at is some(beat) {
      <small class="overtaken">
        "A front topples it first, at {words.time(saved.supplies, beat)}."
      </small>
    }
  </div>
}

fn cm(units: Int) -> Text {
  (F64(units * saved.supplies.floor_cm) / plan.width).to_fixed(0)
}
