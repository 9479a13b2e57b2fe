// The shape of a branch, which is a loop: a hairpin, or a swing past a tower. A loop takes the
// place of a stretch of dominoes, and can be drawn out to any reach. At each reach it encloses all
// its shorter selves. Lengths are in gaps.
import math { pi }
import ./floor { clearance }
import ./ground { Ground, Kind, tolerance, wall_clearance }
import ./piece { Piece, turn_radius }
import ./vector { Area, Vector }

// An arc is drawn in steps of at most this length, which is 15 degrees on the tightest turn.
const arc_step = turn_radius * pi / 12.0

// A loop that left its line at a sharper angle would have to be very wide.
const sharpest = pi * 0.8

// Rounding can make a loop seem to miss an exact fit by this much.
const rounding = 0.000001

// A turn, which is clockwise if its angle is positive, and then a straight run.
data Leg { angle: F64, radius: F64, straight: F64 }

// Where a loop leaves its stretch or comes back. It turns through `angle` to run along `out`, and
// has done so once its reach is `level`.
data Foot { angle: F64, level: F64 }

// A tower at one end of a line. `spot` is its position in the plan.
pub data Tower { spot: Size, center: Vector, radius: F64 }

// Where a tower's middle is, from a loop's origin, and how far from there the loop stops.
data Approach { ahead: F64, across: F64, stop: F64 }

type Ending = rejoins(Foot) | topples(Approach)

// A loop goes round a peg of some `radius`, which is at `origin` when its reach is 0, and moves in
// the direction `out`. `side` is 1 if it's to the right of the stretch, and -1 if it's to the left.
pub type Loop {
  start: Piece,
  pub readonly side: F64,
  pub readonly origin: Vector,
  pub readonly out: Vector,
  pub readonly radius: F64,
  leaving: Foot,
  ending: Ending,
}

// The middle of the tightest turn that a piece could make to one side.
fn pivot_of(piece: Piece, side: F64) -> Vector {
  piece.at + piece.heading.turned() * (side * turn_radius)
}

// Whether two pieces are far enough apart for a loop to go out between them in a direction.
pub fn is_wide_enough(start: Piece, end: Piece, side: F64, out: Vector) -> Bool {
  (pivot_of(start, side) - pivot_of(end, side)).dot(out.turned()) * side
    >= 4.0 * turn_radius - rounding
}

// A loop that goes out from one piece, and comes back beside itself to another.
pub fn hairpin(start: Piece, end: Piece, side: F64, out: Vector) -> Loop? {
  if not is_wide_enough(start, end, side, out) { return none }
  across = out.turned() * -side
  (near, far) = (pivot_of(start, side), pivot_of(end, side))
  origin = near.toward(far, 0.5)
  leaving = Foot {
    angle: start.heading.dot(across).atan2(start.heading.dot(out)),
    level: (near - origin).dot(out),
  }

  rejoining = Foot {
    angle: end.heading.dot(across).atan2(-end.heading.dot(out)),
    level: -leaving.level,
  }

  if [leaving, rejoining].any(foot => not (-rounding <= foot.angle <= sharpest)) { return none }
  radius = (far - origin).dot(across) - turn_radius
  Loop { start, side, origin, out, radius, leaving, ending: :rejoins(rejoining) }
}

// A loop that veers off to pass its tower, and turns back to it. The further it reaches, the
// further round the tower it arrives. With a `breadth` of 1 it passes as close as it can.
pub fn swing(start: Piece, end: Vector, tower: Tower, side: F64, breadth: F64) -> Loop? {
  across = breadth * tower.radius.hypot(turn_radius)
  pivot = pivot_of(start, side)
  sine = (across + 2.0 * turn_radius) / pivot.distance_to(tower.center)
  if sine >= 1.0 { return none }
  toward = (tower.center - pivot).unit()
  out = toward * (1.0 - sine * sine).sqrt() + toward.turned() * (side * sine)
  angle = (out.dot(start.heading.turned()) * side).atan2(out.dot(start.heading))
  if not (0.0 <= angle <= pi / 2.0) { return none }
  origin = pivot - out.turned() * (side * 2.0 * turn_radius)
  Loop {
    start,
    side,
    origin,
    out,
    radius: turn_radius,
    leaving: Foot { angle, level: 0.0 },
    ending: :topples(Approach {
      ahead: (tower.center - origin).dot(out),
      across,
      stop: min(end.distance_to(tower.center), tower.radius),
    }),
  }
}

// The least reach, at which one of the loop's turns or runs has shrunk to nothing.
pub fn Loop.lowest(self) -> F64 {
  :rejoins(rejoining) = @ending else return 0.0
  apart = @radius + turn_radius
  feet = [@leaving, rejoining].map(foot => foot.level - apart * (foot.angle / 2.0).tan())
  max(max(feet[0], feet[1]), -apart.hypot(@leaving.level))
}

fn Loop.legs(self, reach: F64) -> List<Leg> {
  there = reach - @leaving.level
  lean = @lean(there)
  first = Leg { angle: @side * (@leaving.angle - lean), radius: turn_radius, straight: there.abs() }
  match @ending {
    :rejoins(foot) => {
      back = reach - foot.level
      lean_back = @lean(back)
      [
        first,
        Leg { angle: -@side * (pi - lean - lean_back), radius: @radius, straight: back.abs() },
        Leg { angle: @side * (foot.angle - lean_back), radius: turn_radius, straight: 0.0 },
      ]
    }
    :topples(tower) => {
      ahead = tower.ahead - reach
      back = (ahead * ahead + tower.across * tower.across - @radius * @radius).sqrt()
      angle = tower.across.atan2(ahead) + @radius.atan2(back)
      [first, Leg { angle: -@side * angle, radius: @radius, straight: back - tower.stop }]
    }
  }
}

// Until the peg has passed a foot, the straight run between them leans toward it.
fn Loop.lean(self, past: F64) -> F64 {
  if past >= 0.0 { 0.0 } else { 2.0 * (-past / (@radius + turn_radius)).atan() }
}

pub fn Loop.length(self, reach: F64) -> F64 {
  var total = 0.0
  for leg in @legs(reach) { total += leg.angle.abs() * leg.radius + leg.straight }

  total
}

// The reach at which the loop has some length, or its lowest if it can't be that short.
pub fn Loop.reach_for(self, length: F64) -> F64 {
  var low = @lowest(), high = length
  for _ in 0..24 {
    middle = (low + high) / 2.0
    if @length(middle) < length { low = middle } else { high = middle }
  }

  high
}

// Points along the loop from end to end, no more than a gap apart. A sparse outline has only the
// ends of each straight run, which makes the same shape quicker to measure against.
pub fn Loop.outline(self, reach: F64, is_sparse: Bool = false) -> List<Piece> {
  var here = @start
  var pieces: List<Piece> = [here]
  for leg in @legs(reach) {
    steps = (leg.angle.abs() * leg.radius / arc_step - 0.001).ceil().to_int_clamped(0)
    arm = leg.radius.copysign(leg.angle)
    center = here.at + here.heading.turned() * arm
    step = leg.angle / F64(max(steps, 1))
    (cos, sin) = (step.cos(), step.sin())
    for _ in 0..steps {
      heading = here.heading * cos + here.heading.turned() * sin
      here = Piece { at: center - heading.turned() * arm, heading }
      pieces.push(here)
    }

    from = here.at
    gaps = (leg.straight - 0.001).ceil().to_int_clamped(0)
    for i in 1..=(if is_sparse { min(gaps, 1) } else { gaps }) {
      along = if is_sparse { leg.straight } else { min(F64(i), leg.straight) }
      here.at = from + here.heading * along
      pieces.push(here)
    }
  }

  pieces
}

// How far the loop can reach before its peg comes to a wall. `corner` is the floor's far one.
pub fn Loop.reach_within(self, corner: Vector) -> F64 {
  min(
    to_a_wall(@origin.x, @out.x, corner.x, @radius + wall_clearance),
    to_a_wall(@origin.y, @out.y, corner.y, @radius + wall_clearance),
  )
}

// About how far the loop can reach before its peg runs into something. This is quick, and doesn't
// look at its feet.
pub fn Loop.reach_on(self, ground: Ground, ignores: fn(Kind) -> Bool) -> F64 {
  lowest = @lowest()
  var reach = @reach_within(ground.corner)
  across = @out.turned() * -@side
  var passed = lowest
  while passed < reach {
    ahead =
      Area.around([@origin + @out * passed, @origin + @out * (passed + 8.0)], @radius + clearance)
    ground.visit(ahead, mark => {
      berth = @radius + mark.kind.clearance() - tolerance / 2.0
      (x, y) = (mark.at.x - @origin.x, mark.at.y - @origin.y)
      (aside, along) = (x * across.x + y * across.y, x * @out.x + y * @out.y)

      if aside.abs() < berth and @faces(aside, along, lowest) and not ignores(mark.kind) {
        reach = min(reach, along - (berth * berth - aside * aside).sqrt())
      }
    })

    passed += 8.0
  }

  reach
}

// Whether a point that's so far from the origin is in the peg's way, and not about the loop's own
// stretch.
fn Loop.faces(self, aside: F64, along: F64, lowest: F64) -> Bool {
  if @ending is :topples(tower) {
    return along > tower.ahead or (along > 0.0 and aside < -@radius)
  }

  (off, rim) = (along - lowest, @radius + 0.5)
  along * (@radius + turn_radius) >= -aside * @leaving.level
    and aside * aside + off * off >= rim * rim
}

// How far something can go before it's within `berth` of either end of the floor's width or depth.
fn to_a_wall(place: F64, speed: F64, size: F64, berth: F64) -> F64 {
  if speed.abs() < rounding { return F64.infinity() }
  ((if speed > 0.0 { size - berth } else { berth }) - place) / speed
}
