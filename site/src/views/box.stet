// Where the box's dominoes go.
import ../rules/supplies { Supplies }
import ../rules/words
import ../state/edits
import ../state/saved
import ../state/shown

pub view BoxPanel() {
  live tally = shown.design.tally()
  live parts = [
    (Part.lines, @tally.lines),
    (Part.detours, @tally.detours),
    (Part.spots, @tally.spots),
    (Part.towers, @tally.towers),
  ]

  <section class="panel box" class.short={@tally.short > 0} aria-label="Box">
    <h2>
      if @tally.short > 0 {
        "{words.dominoes(@tally.short)} short"
      } else {
        "{words.dominoes(@tally.spare)} to spare"
      }
    </h2>
    <div class="gauge" aria-hidden="true">
      for (part, count) in @parts key part.name {
        <span class="part-{part.name}" style.flex-grow={count}></span>
      }
      <span style.flex-grow={@tally.spare}></span>
    </div>
    <ul>
      for (part, count) in @parts key part.name {
        <li><i class="part-{part.name}"></i><span>"{part.label} "</span>"{count}"</li>
      }
      <li class="total"><span>"Needed in all "</span>"{@tally.needed()}"</li>
    </ul>
    <div class="fields">
      <label>
        "In the box"
        <input
          inputmode="numeric"
          value={saved.supplies.box}
          on.change={edits.resupply(Supplies { ..saved.supplies, box: value })}
        />
      </label>
      <label>
        "In each tower"
        <input
          inputmode="numeric"
          value={saved.supplies.tower_pieces}
          on.change={edits.resupply(Supplies { ..saved.supplies, tower_pieces: value })}
        />
      </label>
    </div>
  </section>
}

table Part | label: Str {
  lines    | "Lines"
  detours  | "Detours"
  spots    | "Pushes, joints"
  towers   | "Towers"
}
