// The tools, and a line on how to use the one that's in hand.
import icons { Icon }
import ../rules/tools { Tool }
import ../state/pen

pub table label(tool: Tool) -> Str {
  :draw      => "Draw"
  :move      => "Move"
  :push      => "Push"
  :tower     => "Tower"
  :furniture => "Furniture"
  :erase     => "Erase"
}

pub table hint(tool: Tool) -> Str {
  :draw      => "Drag to draw a line. Start on another line for a fork, or end on one for a meeting point."
  :move      => "Drag a tower, a joint, a line or furniture, or the floor once you zoom in. Drop an end on a line to join them."
  :push      => "Tap where the run starts. Under the timeline, you can say how long each hand waits."
  :tower     => "Tap the end of a line to build a tower there. A tower falls, and sets off nothing more."
  :furniture => "Drag out a rectangle where the floor isn't free. Detours keep off it."
  :erase     => "Tap a line, a tower, a push or furniture to take it away. Erasing a joint takes its lines too."
}

pub view Palette() {
  <div class="palette-tools panel" role="group" aria-label="Tools">
    for tool in Tool.all {
      <button class="plain" aria-pressed={tool == pen.tool} on.click={pen.pick(tool)}>
        <Icon
          name={match tool {
            :draw => icons.pencil
            :move => icons.move
            :push => icons.pointer
            :tower => icons.flag
            :furniture => icons.sofa
            :erase => icons.eraser
          }}
        />
        {label(tool)}
      </button>
    }
  </div>
}
