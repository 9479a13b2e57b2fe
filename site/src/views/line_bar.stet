// The selected line's numbers, beside the timeline's buttons.
import ../rules/report { LineReport }
import ../rules/words
import ../state/edits
import ../state/saved
import ../state/selection
import ../state/shown
import ./letter { Letter }

pub view LineBar() {
  if selection.line is some(line) {
    <Selected line={line} key={line.number}/>
  } else if not shown.lines.is_empty() {
    <p class="hint">"Stretch a clip to add a detour."</p>
  }
}

view Selected(line: LineReport) {
  live room = shown.room_on(line)

  <div class="bar" role="group" aria-label="Line {words.line_name(line.number)}">
    <Letter number={line.number}/>
    if @room == 0 {
      <span class="hint">"No room for a detour"</span>
    } else {
      <label>
        "Detour"
        <input
          type="number"
          value={Int(line.detour)}
          on.change={edits.commit(saved.with_detour(line.index, value))}
        />
      </label>
      <span class="hint">"room for {@room}"</span>
    }
  </div>
}
