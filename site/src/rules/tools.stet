// What each tool does to a plan, given where the pointer has been.
import ./curve
import ./layout { Layout }
import ./plan { Plan }
import ./vector { Vector }

pub type Tool = draw | move | push | tower | furniture | erase

pub type Thing = spot(Size) | line(Size) | furniture(Size) | floor

// What the pointer is on, and the exact point that it stands for.
pub data Aim { thing: Thing, at: Vector }

// How far a tower's picture rises above its spot, and reaches to each side.
const tower_height = 80.0
const tower_half_width = 30.0

// Anything within `slack` of the point counts, which allows for a finger or a small screen.
pub fn aim(drawn: Plan, laid: Layout, point: Vector, slack: F64) -> Aim {
  if spot_under(drawn, point, max(plan.spot_reach, slack)) is some(spot) {
    return Aim { thing: :spot(spot), at: drawn.spots[spot].at.vector() }
  }

  reach = max(laid.gap, slack)
  line = line_under(laid, point, reach) else {
    // The last piece of furniture is drawn on top.
    piece = drawn.furniture.find_last_where(it => it.area().has(point))
    return Aim { thing: piece.map(it => Thing.furniture(it)) else :floor, at: point }
  }

  // A point on a detour stands for the nearest one on the line as it was drawn. One that's far out
  // never stands for a spot, which a tool would then replace or join.
  points = drawn.curve_of(drawn.lines[line])
  is_far_out = curve.nearest(points, point, 2.0 * reach) is none
  at = points.min_by(it => {
    is_at_a_spot = is_far_out and drawn.spot_near(it, plan.spot_reach) is not none
    (is_at_a_spot, it.distance_to(point).ordered_bits())
  })

  Aim { thing: :line(line), at: at else point }
}

fn spot_under(drawn: Plan, point: Vector, reach: F64) -> Size? {
  drawn.spot_near(point, reach) else tower_under(drawn, point)
}

// The tower whose picture is nearest to the point, if the point is on one.
fn tower_under(drawn: Plan, point: Vector) -> Size? {
  var found: Size? = none, least = tower_half_width
  for i, spot in drawn.spots {
    foot = spot.at.vector()
    distance = point.distance_to_segment(foot, foot - Vector { y: tower_height })
    if spot.role == :tower and distance < least { (found, least) = (i, distance) }
  }

  found
}

fn line_under(laid: Layout, point: Vector, reach: F64) -> Size? {
  var points = List<Vector>(), lines = List<Size>()
  for line, track in laid.tracks {
    for piece in track.pieces(laid.design.detours[line]) {
      points.push(piece.at * laid.gap)
      lines.push(line)
    }
  }

  lines[try curve.nearest(points, point, reach)]
}

// A use of a tool so far. `trail` has each point that the pointer has passed, and `first` and
// `last` are what it was on at the two ends.
pub data Stroke { tool: Tool, first: Aim, last: Aim, trail: List<Vector>, slack: F64 }

pub fn Stroke.new(tool: Tool, point: Vector, aimed: Aim, slack: F64) -> Stroke {
  Stroke { tool, first: aimed, last: aimed, trail: [point], slack }
}

pub fn Stroke.extend(edit self, point: Vector, aimed: Aim) {
  @trail.push(point)
  @last = aimed
}

// A press that hardly moved is a tap.
pub fn Stroke.is_tap(self) -> Bool {
  @trail.all(point => point.distance_to(@trail[0]) < @slack / 2.0)
}

pub fn Stroke.applied_to(self, take drawn: Plan) -> Plan {
  match @tool {
    :draw => if not @is_tap() { _ = drawn.draw(@snapped_trail()) }
    :move => if not @is_tap() { @move_in(edit drawn) }
    :push => drawn.place(@last.at, :push)
    :tower => drawn.place(@last.at, :tower)
    :furniture => if not @is_tap() { drawn.furnish(@trail[0], @trail[@trail.size - 1]) }
    :erase => match @last.thing {
      :spot(spot) => drawn.erase_spot(spot)
      :line(line) => drawn.erase_line(line)
      :furniture(piece) => drawn.erase_furniture(piece)
      :floor => {}
    }
  }

  drawn
}

// Where an end has jumped to a spot or a line, the points that it jumped over are left out, or they
// would put a hook in the line.
fn Stroke.snapped_trail(self) -> List<Vector> {
  var points = @trail
  for aimed in [@first, @last] {
    jump = points[0].distance_to(aimed.at)
    clear =
      points.find_where(point => point.distance_to(aimed.at) > jump + 10.0) else points.size - 1
    points = ([aimed.at] + points[max(clear, 1)..]).reversed()
  }

  points
}

fn Stroke.move_in(self, edit drawn: Plan) {
  shift = @trail[@trail.size - 1] - @trail[0]
  match @first.thing {
    :spot(spot) => {
      drawn.move_spot(spot, @first.at + shift)
      drawn.join(spot)
    }
    :line(line) => drawn.bend_line(line, @first.at, shift)
    :furniture(piece) => drawn.move_furniture(piece, shift)
    :floor => {}
  }
}
