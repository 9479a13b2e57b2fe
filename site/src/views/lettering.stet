// The words on the floor: what they say, how large they are, and where they go.
import ../rules/labels { Clutter }
import ../rules/network { Count }
import ../rules/piece { Piece }
import ../rules/plan { Spot }
import ../rules/sweep { Sweep }
import ../rules/vector { Vector }
import ../rules/words
import ../state/saved
import ../state/shown

// The style sheets make the words larger on a narrow screen.
const narrow = "screen and (max-width: 700px)"

var is_narrow = Window.matches_media(narrow)

task follow_the_window {
  loop {
    await Window.wait_for(["resize"])
    @is_narrow = Window.matches_media(narrow)
  }
}

pub fn caption(spot: Spot, falls_at: Count?) -> Text {
  if spot.role != :tower {
    wait = saved.supplies.beats_in(spot.wait)
    return if wait == 0 { "Push" } else { "Push after {words.time(saved.supplies, wait)}" }
  }

  when = if falls_at is some(beat) { words.time(saved.supplies, beat) } else { "never falls" }
  "Tower {spot.tower_number} · {when}"
}

// What follows a line's name on its tag.
pub fn note(sweep: Sweep) -> Text {
  if sweep.is_toppled() { "{sweep.pieces}" } else { "{sweep.pieces} · never falls" }
}

pub fn tag_width(number: Count, sweep: Sweep) -> F64 {
  74.0 + 16.0 * F64(note(sweep).char_count()) + 20.0 * F64(words.line_name(number).size - 1)
}

// The middle of each spot's caption, of each line's tag, and of the note on the floor's scale.
pub data Places { captions: List<Vector>, tags: List<Vector>, scale: Vector }

pub live places = placed()

// The captions have the fewest places to go, so they choose first.
fn placed() -> Places {
  (drawn, laid) = (shown.plan, shown.laid)
  lines = List.filled_by(laid.tracks.size, i => laid.tracks[i].pieces(laid.design.detours[i]))
  var dots = List<Piece>()
  for i, track in laid.tracks {
    if shown.proposed_detour(i) is some(detour) { dots.append(track.pieces(detour)) }
  }

  var clutter = Clutter(laid.gap, lines.flat_map(it => it), dots, drawn.spots)
  (font, tag_scale) = if @is_narrow { (38.0, 1.5) } else { (30.0, 1.0) }
  var captions = List<Vector>(), tags = List<Vector>()
  for i, spot in drawn.spots {
    size = size_of(caption(spot, shown.beats[i]).char_count(), font)
    captions.push(if spot.role == :joint { Vector {} } else { clutter.place_caption(spot, size) })
  }

  for i, track in laid.tracks {
    size =
      Vector { x: tag_width(drawn.lines[i].number, shown.sweeps[i]) + 4.0, y: 50.0 } * tag_scale
    tags.push(clutter.place_tag(lines[i], track.points[track.points.size / 2] * laid.gap, size))
  }

  // The scale goes in a corner, or else along the bottom or the top.
  edges = [0.0, 1.0, 0.25, 0.75, 0.5].flat_map(x => [plan.depth - 36.0, 36.0].map(y => Vector {
    x: x * plan.width,
    y,
  }))

  Places { captions, tags, scale: clutter.place(edges, size_of(20, 26.0)) }
}

// This allows for a wide typeface.
fn size_of(letters: Int, font: F64) -> Vector {
  Vector { x: 0.56 * F64(letters) + 0.8, y: 1.4 } * font
}
