// One line of dominoes on the floor.
import ../rules/network { Count }
import ../rules/sweep { Sweep }
import ../rules/track { Track, loop_width }
import ../rules/vector { Vector }
import ../rules/words
import ./shapes

pub view Dominoes(number: Count, track: Track, detour: Count, sweep: Sweep, gap: F64) {
  live pieces = track.pieces(detour)
  live standing = @pieces.map(piece => shapes.domino(piece, gap)).join("")

  <g
    class="line tone-{shapes.tone(number)}"
    class.stray={not sweep.is_toppled()}
    data-line={number}
  >
    <path class="shadow" d={@standing} transform="translate({gap * 0.2} {gap * 0.3})"/>
    <path class="standing" d={@standing}/>
  </g>
}

// A line's name and its count.
pub view Tag(number: Count, track: Track, sweep: Sweep, gap: F64) {
  live note = if sweep.is_toppled() { "{sweep.pieces}" } else { "{sweep.pieces} · never falls" }
  live width = 74.0 + 16.0 * F64(@note.char_count()) + 20.0 * F64(words.line_name(number).size - 1)

  <g
    class="tag tone-{shapes.tone(number)}"
    class.stray={not sweep.is_toppled()}
    transform={shapes.translate(tag_place(track, gap, @width))}
  >
    <rect x={-@width / 2.0} y="-23" width={@width} height="46" rx="23"/>
    <text><tspan class="name">"{words.line_name(number)}"</tspan>" {@note}"</text>
  </g>
}

// Across the line from its middle bay, which is a place that its detour never covers.
fn tag_place(track: Track, gap: F64, width: F64) -> Vector {
  middle = track.points.size / 2
  (point, away) = if track.bays.get(track.bays.size / 2) is some(bay) {
    (track.points[bay.first + loop_width / 2], -bay.out)
  } else {
    (track.points[middle], -(track.points[middle + 1] - track.points[middle - 1]).unit().turned())
  }

  place = point * gap + away * (gap + 26.0 + away.x.abs() * (width / 2.0 - 23.0))
  Vector { x: place.x.clamp(width / 2.0, 2400.0 - width / 2.0), y: place.y.clamp(26.0, 1174.0) }
}
