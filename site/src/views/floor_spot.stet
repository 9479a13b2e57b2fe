// The pushes, joints and towers on the floor.
import ../rules/network { Count }
import ../rules/plan { Spot }
import ../rules/vector { Vector }
import ../state/playhead
import ../state/shown
import ./lettering
import ./shapes
import ./tower { Confetti, Tower }

pub view Marker(spot: Spot, falls_at: Count?, caption_at: Vector) {
  // From 0 while the spot is standing, to 1 once a tower would have come to rest.
  live collapse = if falls_at is some(beat) {
    ((playhead.moment - F64(beat)) / F64(playhead.collapse_beats)).clamp(0.0, 1.0)
  } else {
    0.0
  }

  <g
    class="spot"
    class.stray={falls_at is none}
    class.fell={falls_at is some(beat) and beat <= playhead.beat}
    transform={shapes.translate(spot.at.vector())}
  >
    match spot.role {
      :joint => <circle class="joint" r="15"/>
      :push => {
        <circle class="push" r="24"/>
        <path class="push-arrow" d="M-7 -12L13 0L-7 12Z"/>
      }
      :tower => {
        if shown.is_together and @collapse > 0.0 { <Confetti collapse={@collapse}/> }
        <Tower collapse={@collapse}/>
      }
    }
    if spot.role != :joint {
      offset = caption_at - spot.at.vector()
      <text class="caption" x={offset.x} y={offset.y}>{lettering.caption(spot, falls_at)}</text>
    }
  </g>
}
