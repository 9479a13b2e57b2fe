// The pushes, joints and towers on the floor.
import ../rules/layout { tower_radius }
import ../rules/network { Count }
import ../rules/plan { Spot }
import ../rules/words
import ../state/store
import ./shapes

pub view Marker(spot: Spot, falls_at: Count?) {
  <g class="spot" class.stray={falls_at is none} transform={shapes.translate(spot.at.vector())}>
    match spot.role {
      :joint => <circle class="joint" r="15"/>
      :push => <Push spot={spot}/>
      :tower => <Tower spot={spot} falls_at={falls_at}/>
    }
  </g>
}

view Push(spot: Spot) {
  <circle class="push" r="27"/>
  <path class="push-arrow" d="M-8 -13L14 0L-8 13Z"/>
  <Caption spot={spot} text="Push" below={58.0}/>
}

// A tower is drawn from the side, as three stories of two posts and a beam.
data Block { x: F64, y: F64, degrees: F64 }

const blocks: List<Block> = List.filled_by(9, i => {
  ground = 30.0 - 42.0 * F64(i / 3)
  if i % 3 == 2 {
    Block { x: 0.0, y: ground - 37.0, degrees: 0.0 }
  } else {
    Block { x: F64(i % 3 * 2 - 1) * (22.0 - 4.0 * F64(i / 3)), y: ground - 16.0, degrees: 90.0 }
  }
})

view Tower(spot: Spot, falls_at: Count?) {
  live when = if falls_at is some(beat) { words.time(store.supplies, beat) } else { "never falls" }

  <g class="tower">
    <circle class="mat" r={tower_radius}/>
    for i, block in blocks key i {
      half = if i % 3 == 2 { 34.0 - 4.0 * F64(i / 3) } else { 16.0 }
      <rect
        class="block"
        x={-half}
        y="-5.5"
        width={half * 2.0}
        height="11"
        rx="2"
        transform="translate({block.x} {block.y}) rotate({block.degrees})"
      />
    }
    <Caption spot={spot} text="Tower {spot.tower_number} · {@when}" below={80.0}/>
  </g>
}

// Words under a spot, which move aside to stay on the floor.
view Caption(spot: Spot, text: Str, below: F64) {
  live half_width = 8.5 * F64(text.char_count())
  live x = F64(spot.at.x)

  <text
    class="caption"
    x={@x.clamp(@half_width, plan.width - @half_width) - @x}
    y={if F64(spot.at.y) + below > plan.depth - 20.0 { -below - 40.0 } else { below }}
  >
    {text}
  </text>
}
