// Whether detours can really be built. This looks only at where the dominoes stand, and knows
// nothing of how the floor was shared. Lengths are in gaps.
import random
import ./curve
import ./layout { Layout }
import ./plan { Furniture, Plan, tower_radius }
import ./sketches { doodle, plain_run }
import ./supplies { Supplies }
import ./vector { Vector }

// `moved` is how far it is from its line as that was drawn.
data Domino { line: Size, index: Size, at: Vector, heading: Vector, moved: F64 }

fn distance_to(point: Vector, points: [Vector]) -> F64 {
  var least = F64.infinity()
  for i in 1..points.size {
    least = min(least, point.distance_to_segment(points[i - 1], points[i]))
  }

  least
}

fn dominoes_of(laid: Layout) -> List<Domino> {
  var found = List<Domino>()
  for line, track in laid.tracks {
    for index, piece in track.pieces(laid.design.detours[line]) {
      moved = distance_to(piece.at, track.points)
      found.push(Domino { line, index, at: piece.at, heading: piece.heading, moved })
    }
  }

  found
}

fn expect_buildable(drawn: Plan) {
  laid = Layout(drawn)
  dominoes = dominoes_of(laid)
  for i, one in dominoes {
    expect to_a_wall(one.at * laid.gap) > 0.0

    // A domino that only slides along its line may cut a corner by a hair.
    if one.moved < 0.1 { continue }
    expect drawn.furniture.all(piece => distance_from(piece, one.at * laid.gap) > 0.97 * laid.gap)
    is_out = one.moved > 1.5
    if is_out { expect_room_round(one, drawn, laid) }

    for j, other in dominoes {
      apart = one.at.distance_to(other.at)
      if one.line == other.line and (i - j).abs() <= 3 {
        if j != i + 1 or not is_out or other.moved <= 1.5 { continue }

        // A short line's own steps may be a twentieth off, and a turn shortens them a little more.
        expect apart.is_near(1.0, 0.08)

        // The tightest turn is 29 degrees for each gap. A bulge in a bay is bent along with its
        // line.
        sharpest = if laid.tracks[one.line].bays.is_empty() { 31.0 } else { 45.0 }
        expect one.heading.dot(other.heading) > sharpest.to_radians().cos()
      } else if is_out {
        expect apart > 1.3
      } else if apart < 0.9 {
        // This is a tight spot, so the two lines have to have been drawn close here.
        expect one.moved + other.moved < 1.0
      }
    }
  }
}

// The last few dominoes lead up to the line's own tower, even if that's by a wall.
fn expect_room_round(one: Domino, drawn: Plan, laid: Layout) {
  (line, count) = (drawn.lines[one.line], laid.design.network().links[one.line].pieces)
  var least = 0.9 * laid.gap
  for i, spot in drawn.spots {
    if (i == line.from and one.index < 4) or (i == line.to and one.index >= count - 4) {
      least = min(least, to_a_wall(spot.at.vector()))
    } else {
      radius = if spot.role == :tower { tower_radius / laid.gap } else { 0.0 }
      expect one.at.distance_to(spot.at.vector() / laid.gap) > radius + 1.3
    }
  }

  expect to_a_wall(one.at * laid.gap) >= least
}

fn distance_from(piece: Furniture, at: Vector) -> F64 {
  (low, high) = (piece.low.vector(), piece.high.vector())
  at.distance_to(Vector { x: at.x.clamp(low.x, high.x), y: at.y.clamp(low.y, high.y) })
}

fn to_a_wall(at: Vector) -> F64 {
  min(min(at.x, plan.width - at.x), min(at.y, plan.depth - at.y))
}

// Each line has its longest detour, a short one or any other.
fn stretched(drawn: Plan, seed: Int) -> Plan {
  var rng = random.new(u64(seed))
  drawn.with_detours(Layout(drawn).design.rooms.map(room => match rng.below(4) {
    0 => min(rng.below(8), room)
    1 => rng.below(room + 1)
    else => room
  }))
}

test "no detour leaves the floor, turns sharply, or comes near anything that it wasn't drawn near" {
  set_time_limit(120s)
  for seed in 0..60 {
    expect_buildable(stretched(doodle(seed), seed))
    expect_buildable(stretched(plain_run(seed, Supplies { spacing_mm: 35 }), seed))
  }
}

// In these, lines share a tower, run along each other or double back, or a tower is by a wall.
test "every detour can be built on a drawing that's already crowded" {
  seed = each(5, 342, 404, 762, 1000, 1020, 1344, 1410, 2034, 3416, 5433, 6384)
  expect_buildable(stretched(doodle(seed), seed))
}

// Up to six pieces, from the smallest to a third of the floor's width.
fn furnished(take drawn: Plan, seed: Int) -> Plan {
  var rng = random.new(u64(seed))
  for _ in 0..=rng.below(6) {
    corner = Vector { x: rng.float() * 2400.0 - 100.0, y: rng.float() * 1200.0 - 100.0 }
    size = Vector { x: rng.float().powi(2), y: rng.float().powi(2) } * 750.0
    drawn.furnish(corner, corner + size + Vector { x: 50.0, y: 50.0 })
  }

  drawn
}

test "every detour keeps a spacing from furniture" {
  set_time_limit(120s)
  for seed in 0..80 {
    expect_buildable(stretched(furnished(doodle(seed), seed), seed))
    expect_buildable(stretched(furnished(plain_run(seed, Supplies {}), seed), seed))
  }
}

test "a line that's drawn inside a piece of furniture has no detour" {
  var drawn = plain_run(1, Supplies {})
  drawn.furnish(Vector {}, Vector { x: 2400.0, y: 1200.0 })
  expect Layout(drawn).design.rooms == [0, 0, 0, 0]
}

test "stretching or shortening one line moves no domino of another" {
  set_time_limit(120s)
  for seed in 0..20 {
    drawn = stretched(furnished(plain_run(seed, Supplies {}), seed), seed)
    var detours = drawn.lines.map(it => it.detour)
    detours[seed % 4] = if seed % 3 == 0 { 0 } else { 9999 }
    others = [drawn, drawn.with_detours(detours)].map(
      it => dominoes_of(Layout(it)).filter(domino => domino.line != seed % 4)
    )
    expect others[0] == others[1]
  }
}
