// The pushes, joints and towers on the floor.
import ../rules/network { Count }
import ../rules/plan { Spot }
import ../rules/words
import ../state/playhead
import ../state/store
import ./shapes
import ./tower { Confetti, Tower }

pub view Marker(spot: Spot, falls_at: Count?, has_line_below: Bool) {
  // From 0 while the spot is standing, to 1 once a tower would have come to rest.
  live collapse = if falls_at is some(beat) {
    ((playhead.moment - F64(beat)) / F64(playhead.collapse_beats)).clamp(0.0, 1.0)
  } else {
    0.0
  }

  live when = if falls_at is some(beat) { words.time(store.supplies, beat) } else { "never falls" }
  live is_above = has_line_below and spot.at.y > 170 or spot.at.y > 1090

  <g
    class="spot"
    class.stray={falls_at is none}
    class.fell={falls_at is some(beat) and beat <= playhead.beat}
    transform={shapes.translate(spot.at.vector())}
  >
    match spot.role {
      :joint => <circle class="joint" r="15"/>
      :push => {
        <circle class="push" r="24"/>
        <path class="push-arrow" d="M-7 -12L13 0L-7 12Z"/>
        <Caption spot={spot} text="Push" y={if @is_above { -52.0 } else { 54.0 }}/>
      }
      :tower => {
        if store.is_together and @collapse > 0.0 { <Confetti collapse={@collapse}/> }
        <Tower collapse={@collapse}/>
        <Caption
          spot={spot}
          text="Tower {spot.tower_number} · {@when}"
          y={if @is_above { -146.0 } else { 80.0 }}
        />
      }
    }
  </g>
}

// Words by a spot, which move aside to stay on the floor.
view Caption(spot: Spot, text: Str, y: F64) {
  live half_width = 10.0 * F64(text.char_count())
  live x = F64(spot.at.x)

  <text class="caption" x={@x.clamp(@half_width, plan.width - @half_width) - @x} y={y}>{text}</text>
}
