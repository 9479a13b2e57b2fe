// The floor, seen from above.
import extra/zoomable { Zoomable }
import ../rules/plan { tower_radius }
import ../state/gesture
import ../state/pen
import ../state/saved
import ../state/shown
import ./floor_line
import ./floor_spot
import ./lettering
import ./palette
import ./shapes
import ./waits

const tile_cm = 20.0

pub view Floor() {
  <section class="floor" aria-label="Floor">
    <palette.Palette/>
    <div class="frame panel">
      <Zoomable label="The floor" most={4.0}><Picture/></Zoomable>
      <p class="hint">{palette.hint(pen.tool)}</p>
    </div>
  </section>
}

view Picture() {
  <svg
    id="floor"
    class="tool-{pen.tool.name}"
    class.on-something={pen.hover is some(aim) and aim.thing != :floor}
    viewBox="0 0 {plan.width} {plan.depth}"
    role="img"
    aria-label="The run, from above"
    on.pointerdown={pen.press(event)}
    on.pointermove={pen.follow(event)}
    on.pointerup={pen.release(event)}
    on.pointercancel={gesture.cancel()}
    on.pointerleave={pen.leave()}
  >
    <Tiles/>
    for i, piece in shown.plan.furniture key i {
      <rect
        class="furniture"
        class.aimed={pen.tool is :move | :erase and pen.hover?.thing == some(:furniture(i))}
        x={piece.low.x}
        y={piece.low.y}
        width={piece.high.x - piece.low.x}
        height={piece.high.y - piece.low.y}
      />
    }
    <Obstructions/>
    if not shown.squeezed.is_empty() { <Squeezes/> }
    for i, line in shown.plan.lines key line.number {
      if shown.proposed_detour(i) is some(detour) {
        <floor_line.Proposed
          number={line.number}
          track={shown.laid.tracks[i]}
          detour={detour}
          gap={shown.laid.gap}
        />
      }
      <floor_line.Dominoes
        number={line.number}
        track={shown.laid.tracks[i]}
        detour={shown.design.detours[i]}
        sweep={shown.sweeps[i]}
        gap={shown.laid.gap}
      />
    }
    for i, crossing in shown.crossed key i {
      <circle class="crossing" cx={crossing.at.x} cy={crossing.at.y} r="38"/>
    }
    for i, spot in shown.plan.spots key i {
      <floor_spot.Marker
        spot={spot}
        falls_at={shown.beats[i]}
        caption_at={lettering.places.captions[i]}
      />
    }
    for i, line in shown.plan.lines key line.number {
      <floor_line.Tag number={line.number} sweep={shown.sweeps[i]} at={lettering.places.tags[i]}/>
    }
    <text class="scale" transform={shapes.translate(lettering.places.scale)}>
      "Each square is {tile_cm.to_fixed(0)} cm"
    </text>
    if pen.tool != :furniture and pen.hover is some(aim) and aim.thing is :spot(_) | :line(_) {
      <circle
        class="aim"
        cx={aim.at.x}
        cy={aim.at.y}
        r={if aim.thing is :spot(_) { 42.0 } else { 26.0 }}
      />
    }
    if waits.ringed is some(at) {
      <circle class="ring" cx={at.x} cy={at.y} r="31"/>
    }
    if shown.plan.spots.is_empty() {
      <text class="invitation" x={plan.width / 2.0} y={plan.depth / 2.0}>
        "Draw your first line of dominoes here"
      </text>
    }
  </svg>
}

// A solid patch under each stretch and each spot that's on furniture.
view Obstructions() {
  if not shown.obstructed.stretches.is_empty() {
    <path
      class="obstruction"
      d={shown.obstructed.stretches.map(it => shapes.path_through([it.from, it.to])).join("")}
      stroke-width={shown.laid.gap * 1.3 + 24.0}
    />
  }
  for i in shown.obstructed.spots {
    spot = shown.plan.spots[i]
    <circle
      class="obstruction"
      cx={spot.at.x}
      cy={spot.at.y}
      r={if spot.role == :tower { tower_radius } else { 24.0 }}
      stroke-width="28"
    />
  }
}

// A striped band under the dominoes that have too little room. It's one path, so that it's no
// darker where two stretches overlap, and "h0" makes a stretch of one point show.
view Squeezes() {
  <defs>
    <pattern
      id="stripes"
      width="16"
      height="16"
      patternUnits="userSpaceOnUse"
      patternTransform="rotate(45)"
    >
      <rect class="stripe" width="7" height="16"/>
    </pattern>
  </defs>
  <path
    class="squeeze"
    d={shown.squeezed.map(it => "{shapes.path_through(it.points)}h0").join("")}
    stroke="url(#stripes)"
    stroke-width={shown.laid.gap * 1.3 + 44.0}
  />
}

// The tiles have a real size, so that the plan can be copied onto a real floor.
view Tiles() {
  live tile = plan.width * tile_cm / F64(saved.supplies.floor_cm)

  <defs>
    <pattern id="tiles" width={@tile * 2.0} height={@tile * 2.0} patternUnits="userSpaceOnUse">
      <rect class="tile" width={@tile} height={@tile}/>
      <rect class="tile" x={@tile} y={@tile} width={@tile} height={@tile}/>
    </pattern>
  </defs>
  <rect class="ground" width={plan.width} height={plan.depth}/>
  <rect fill="url(#tiles)" width={plan.width} height={plan.depth}/>
}
