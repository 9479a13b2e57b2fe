// One line of dominoes on the floor.
import ../rules/network { Count }
import ../rules/piece { Piece }
import ../rules/sweep { Sweep }
import ../rules/track { Track }
import ../rules/vector { Vector }
import ../rules/words
import ../state/playhead
import ../state/selection
import ./lettering
import ./shapes

// How far a fallen domino is drawn to lean, in gaps, and how many beats it takes to get there.
const full_lean = 0.46
const tipping_beats = 2.0

pub view Dominoes(number: Count, track: Track, detour: Count, sweep: Sweep, gap: F64) {
  live pieces = track.pieces(detour)

  // This stops changing outside the line's own clip, so that only the busy lines are redrawn.
  live moment = playhead.moment.clamp(F64(sweep.start()), F64(sweep.end()) + tipping_beats)
  live down = sweep.fallen(@moment.floor().to_int_clamped())
  live standing = shapes.dominoes(@pieces[@down.head..@pieces.size - @down.tail], gap)

  <g
    class="line tone-{shapes.tone(number)}"
    class.stray={not sweep.is_toppled()}
    data-line={number}
  >
    if selection.line?.number == number {
      <path
        class="glow"
        d={shapes.path_through(@pieces.map(piece => piece.at * gap))}
        stroke-width={gap * 1.3 + 24.0}
      />
    }
    <path class="fallen" d={fallen_path(@pieces, sweep, @moment, gap)}/>
    <path class="shadow" d={@standing} transform="translate({gap * 0.2} {gap * 0.3})"/>
    <path class="standing" d={@standing}/>
    for piece in sweep.fronts(playhead.beat) {
      <circle class="front" transform={shapes.translate(@pieces[piece].at * gap)} r={gap + 12.0}/>
    }
    if sweep.is_head_on() and playhead.beat >= sweep.end() {
      meeting = @pieces[max(sweep.shares().head - 1, 0)]
      <path
        class="clash"
        d={shapes.burst}
        transform={shapes.translate((meeting.at + meeting.heading / 2.0) * gap)}
      />
    }
  </g>
}

// Each fallen domino leans away from the front that toppled it.
fn fallen_path(pieces: [Piece], sweep: Sweep, moment: F64, gap: F64) -> Text {
  var path = ""
  from_head = sweep.shares().head
  for i, piece in pieces {
    since = moment - F64(sweep.beat_of(i) else break)
    if since < 0.0 { continue }
    lean = full_lean * min(since / tipping_beats, 1.0)
    path.add(shapes.domino(piece, gap, lean: if i < from_head { lean } else { -lean }))
  }

  path
}

// The way that a line would go with a suggested detour.
pub view Proposed(number: Count, track: Track, detour: Count, gap: F64) {
  <path
    class="proposed tone-{shapes.tone(number)}"
    d={shapes.path_through(track.pieces(detour).map(piece => piece.at * gap))}
  />
}

// A line's name and its count.
pub view Tag(number: Count, sweep: Sweep, at: Vector) {
  live width = lettering.tag_width(number, sweep)

  <g
    class="tag tone-{shapes.tone(number)}"
    class.stray={not sweep.is_toppled()}
    transform={shapes.translate(at)}
  >
    <rect x={-@width / 2.0} y="-23" width={@width} height="46" rx="23"/>
    <text><tspan class="name">"{words.line_name(number)}"</tspan>" {lettering.note(sweep)}"</text>
  </g>
}
