// Finds the bays beside each line. Saved runs count on their room, as track.stet explains, so a
// change here mustn't make any smaller. Lengths are in gaps.
import ./bays { Bay, bay_width }
import ./curve
import ./floor { Floor, clearance, edge_of, furniture_leeway }
import ./piece { turn_radius }
import ./track { Track }
import ./vector { Area, Vector }

const tallest = 14.0
const lowest = 2.0

// A bay while it's growing. `base` is where its middle meets the line.
data Plot { line: Size, base: Vector, bay: Bay, limit: F64 }

// Gives bays to tracks that have none.
pub fn add_to(edit tracks: List<Track>, floor: Floor) {
  claim tracks.size == (old tracks).size

  obstacles = obstacles_on(floor)
  var plots = List<Plot>()
  for line in 0..tracks.size { plots.append(plots_along(tracks, line, floor, obstacles)) }
  grow(edit plots)
  for plot in plots {
    if plot.bay.height >= lowest { tracks[plot.line].bays.push(plot.bay) }
  }
}

// Bays keep off every spot, the rim of each tower and the edge of each piece of furniture.
fn obstacles_on(floor: Floor) -> List<Vector> {
  floor.spots.map(spot => floor.middle_of(spot))
    + floor.spots.filter(spot => spot.role == :tower).flat_map(tower => floor.rim_of(tower, 16))
    + floor.furniture.flat_map(piece => edge_of(piece))
}

// Bays go on alternate sides, which makes a detour wind, unless one side has far more room.
fn plots_along(tracks: [Track], line: Size, floor: Floor, obstacles: [Vector]) -> List<Plot> {
  points = tracks[line].points
  var others: List<Vector> = obstacles
  for i, other in tracks {
    if i != line { others.extend(other.points) }
  }

  steps = points.size - 1
  count = max(steps - 2, 0) / bay_width
  var plots = List<Plot>(), side = 1.0
  for i in 0..count {
    first = (steps - count * bay_width) / 2 + i * bay_width
    chord = points[first + bay_width] - points[first]

    // A bulge on a sharp bend would turn too tightly.
    if chord.length() < 0.95 * F64(bay_width) { continue }
    if is_by_furniture(points[first..first + bay_width + 1], floor) { continue }
    base = points[first + bay_width / 2]
    own = points[..max(first - 1, 0)] + points[min(first + bay_width + 2, points.size)..]
    nearby = within_reach(others, base) + within_reach(own, base)
    across = chord.unit().turned()
    ahead = clear_height(base, across * side, nearby, floor.corner)
    behind = clear_height(base, across * -side, nearby, floor.corner)
    is_flipped = behind > ahead * 2.0
    if is_flipped { side = -side }
    bay = Bay { first, out: across * side, height: 0.0 }
    plots.push(Plot { line, base, bay, limit: if is_flipped { behind } else { ahead } })
    side = -side
  }

  plots
}

fn is_by_furniture(stretch: [Vector], floor: Floor) -> Bool {
  floor.furniture.any(piece => {
    near = Area.around([piece.low, piece.high], furniture_leeway)
    curve.spaced(stretch, 0.25).any(point => near.has(point))
  })
}

fn within_reach(points: [Vector], base: Vector) -> List<Vector> {
  points.filter(point => point.distance_to(base) < tallest + 2.0 * clearance)
}

// How far a bulge can go from `base` before it gets too near a wall or one of the points.
fn clear_height(base: Vector, out: Vector, points: [Vector], corner: Vector) -> F64 {
  var height = tallest
  for point in points {
    (along, away) = ((point - base).dot(out.turned()), (point - base).dot(out))
    if along.abs() < turn_radius + clearance and away > 0.0 {
      height = min(height, away - clearance)
    }
  }

  while height > 0.0 and not is_off_the_walls(base + out * (height - turn_radius), corner) {
    height -= 0.5
  }

  max(height, 0.0)
}

fn is_off_the_walls(turn_center: Vector, corner: Vector) -> Bool {
  least = turn_radius + clearance / 2.0
  least <= turn_center.x <= corner.x - least and least <= turn_center.y <= corner.y - least
}

// The bays all grow a little at a time, so that two that face each other meet halfway.
fn grow(edit plots: List<Plot>) {
  var height = 0.0
  while height < tallest {
    for i in 0..plots.size {
      is_growing = plots[i].bay.height == height and height + 1.0 <= plots[i].limit
      if is_growing and is_free(plots, i, height + 1.0) { plots[i].bay.height = height + 1.0 }
    }

    height += 1.0
  }
}

// Whether the top of a bulge this high would keep clear of every other bay.
fn is_free(plots: [Plot], index: Size, height: F64) -> Bool {
  center = plots[index].turn_center(height)
  for i, other in plots {
    if i == index or other.bay.height == 0.0 { continue }

    // On a large floor most bays are far away, and this rules them out cheaply.
    reach = other.bay.height + 2.0 * turn_radius + clearance
    if (center.x - other.base.x).abs() > reach or (center.y - other.base.y).abs() > reach {
      continue
    }

    distance = center.distance_to_segment(other.base, other.turn_center(other.bay.height))
    if distance < 2.0 * turn_radius + clearance { return false }
  }

  true
}

fn Plot.turn_center(self, height: F64) -> Vector {
  @base + @bay.out * max(height - turn_radius, 0.0)
}
