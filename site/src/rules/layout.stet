// Turns a plan into dominoes: where they stand, and the numbers that the timing is worked out from.
import ./curve
import ./design { Design }
import ./floor { Floor }
import ./network { Link, Network }
import ./plan { Line, Plan, tower_radius }
import ./sharing
import ./site { Site }
import ./track { Track }
import ./vector { Vector }

// `gap` is the dominoes' spacing in the plan's units. There's a track for each of the plan's lines.
pub data Layout { gap: F64, tracks: List<Track>, design: Design }

pub fn Layout.new(drawn: Plan) -> Layout {
  claim is_true_to(result, drawn)
  claim result.design.has_same_lines(measured(drawn.straightened()).design)
  claim identical(result.tracks, measured(drawn.straightened()).tracks)

  // Each line has the detour that it was given, or as much of it as there's room for.
  claim every i, line in drawn.lines {
    result.design.detours[i] == min(line.detour, result.design.rooms[i])
  }

  // The floor is measured without the detours, so that no count or room can depend on them.
  measured(drawn.straightened()).with_detours_of(drawn)
}

// A layout that's quick to make, for a drawing that's being dragged about. The floor is shared out
// only until the plan's own detours fit, so its rooms may be less than they will be.
pub fn sketched(drawn: Plan) -> Layout {
  claim is_true_to(result, drawn)

  wanted = drawn.lines.map(line => line.detour)
  tracks = if wanted.sum() == 0 {
    bare_tracks(drawn)
  } else {
    sharing.share_until(site_of(drawn), wanted)
  }

  laid_along(drawn, tracks).with_detours_of(drawn)
}

// This is all that it takes to lay out a plan whose floor has been measured already.
pub fn Layout.with_detours_of(self, drawn: Plan) -> Layout {
  require drawn.lines.size == @design.detours.size
  claim identical(result.tracks, @tracks) and result.design.has_same_lines(@design)
  claim every i, line in drawn.lines {
    result.design.detours[i] == min(line.detour, @design.rooms[i])
  }

  var laid = self
  for i, line in drawn.lines { laid.design.set_detour(i, line.detour) }

  laid
}

// Whether the numbers have the plan's box, its spots, its waits and its joins, and each track's own
// count and room.
pub spec fn is_true_to(laid: Layout, drawn: Plan) -> Bool {
  straight = laid.design.straight
  laid.design.box == drawn.supplies.box
    and laid.design.tower_pieces == drawn.supplies.tower_pieces
    and straight.roles == drawn.spots.map(spot => spot.role)
    and straight.waits == drawn.spots.map(spot => drawn.supplies.beats_in(spot.wait))
    and straight.links.size == drawn.lines.size
    and laid.tracks.size == drawn.lines.size
    and every i, line in drawn.lines {
      straight.links[i]
          == Link { from: line.from, to: line.to, pieces: laid.tracks[i].straight_pieces() }
        and laid.design.rooms[i] == laid.tracks[i].room()
    }
}

// The plan with each detour cut down to the room that there is for it.
pub fn fitted(drawn: Plan) -> Plan { drawn.with_detours(Layout(drawn).design.detours) }

// A layout with the floor shared out in full, and no detours yet.
pub fn measured(drawn: Plan) -> Layout {
  claim is_true_to(result, drawn)

  laid_along(drawn, sharing.share_out(site_of(drawn)))
}

fn laid_along(drawn: Plan, take tracks: List<Track>) -> Layout {
  require tracks.size == drawn.lines.size
  claim is_true_to(result, drawn)

  supplies = drawn.supplies
  rooms = tracks.map(it => it.room())
  numbers = Design(network_of(drawn, tracks), rooms, supplies.tower_pieces, supplies.box)
  Layout { gap: gap_of(drawn), tracks, design: numbers }
}

fn gap_of(drawn: Plan) -> F64 {
  plan.width * F64(drawn.supplies.spacing_mm) / F64(drawn.supplies.floor_cm * 10)
}

fn network_of(drawn: Plan, tracks: [Track]) -> Network {
  Network {
    roles: drawn.spots.map(spot => spot.role),
    waits: drawn.spots.map(spot => drawn.supplies.beats_in(spot.wait)),
    links: List.filled_by(tracks.size, i => Link {
      from: drawn.lines[i].from,
      to: drawn.lines[i].to,
      pieces: tracks[i].straight_pieces(),
    }),
  }
}

fn bare_tracks(drawn: Plan) -> List<Track> {
  gap = gap_of(drawn)
  drawn.lines.map(line => Track {
    points: curve.spaced(between_towers(drawn, line).map(point => point / gap), 1.0),
  })
}

fn site_of(drawn: Plan) -> Site {
  claim result.tracks.size == drawn.lines.size

  tracks = bare_tracks(drawn)
  Site(Floor(drawn, gap_of(drawn)), tracks, network_of(drawn, tracks))
}

// A line's curve, without the parts that are under the towers at its ends.
fn between_towers(drawn: Plan, line: Line) -> List<Vector> {
  step = 10.0
  points = curve.spaced(drawn.curve_of(line), step)
  covered = min((tower_radius / step).to_int_clamped(0) - 1, (points.size - 2) / 2)
  first = if drawn.spots[line.from].role == :tower { covered } else { 0 }
  last = if drawn.spots[line.to].role == :tower { covered } else { 0 }
  points[first..points.size - last]
}
