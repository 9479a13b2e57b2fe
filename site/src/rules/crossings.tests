import ./plan { Line }
import ./sketches { Sketch }
import ./supplies { Supplies }

type Column = Int where 0 <= it <= 6
type Row = Int where 0 <= it <= 4

// The ends are on a coarse grid, so that lines often run over each other's spots and bends.
data Dash { from: (Column, Row), to: (Column, Row), has_tower: Bool }

fn on_grid(place: (Column, Row)) -> Vector {
  Vector { x: 200.0 + F64(place.0) * 120.0, y: 160.0 + F64(place.1) * 220.0 }
}

fn dashed(dashes: [Dash]) -> Plan {
  var drawn = Plan(Supplies {})
  for dash in dashes {
    _ = drawn.draw([on_grid(dash.from), on_grid(dash.to)])
    if dash.has_tower { drawn.place(on_grid(dash.to), :tower) }
  }

  drawn
}

fn is_marked(marks: [Crossing], near: Vector, lines: [Count]) -> Bool {
  marks.any(mark => mark.at.distance_to(near) < 130.0 and lines.all(it => mark.lines.has(it)))
}

// A plan's points are whole numbers, so this is exact.
fn side(start: Vector, end: Vector, point: Vector) -> F64 {
  (end - start).turned().dot(point - start)
}

fn straddles(a: Vector, b: Vector, c: Vector, d: Vector) -> Bool {
  side(a, b, c) * side(a, b, d) <= 0.0 and side(a, b, c) != side(a, b, d)
}

fn ends_at(line: Line, spot: Size) -> Bool { line.from == spot or line.to == spot }

fn is_by_their_joint(drawn: Plan, one: Line, other: Line, point: Vector) -> Bool {
  [one.from, one.to].any(
    spot => ends_at(other, spot) and drawn.spots[spot].at.vector().distance_to(point) < 80.0
  )
}

fn expect_every_crossing_marked(drawn: Plan) {
  marks = of(drawn)
  for one in drawn.lines {
    ours = drawn.curve_of(one)
    for i, spot in drawn.spots {
      if not ends_at(one, i) and curve.nearest(ours, spot.at.vector(), 25.0) is not none {
        expect is_marked(marks, spot.at.vector(), [one.number])
      }
    }

    for other in drawn.lines {
      if other.number <= one.number { continue }
      theirs = drawn.curve_of(other)
      for i in 1..ours.size {
        for j in 1..theirs.size {
          (a, b, c, d) = (ours[i - 1], ours[i], theirs[j - 1], theirs[j])
          if straddles(a, b, c, d) and straddles(c, d, a, b) {
            expect is_by_their_joint(drawn, one, other, a)
              or is_marked(marks, a, [one.number, other.number])
          }
        }
      }
    }
  }
}

test "wherever a line runs over another, or over a spot, a mark names it" (dashes: [Dash; 5]) {
  expect_every_crossing_marked(dashed(dashes))
}

test "wherever a bent line runs over another, or over a spot, a mark names it" (sketch: Sketch) {
  expect_every_crossing_marked(sketch.plan(Supplies {}))
}

test "lines that only fork or meet at a spot aren't marked" (ends: [(Column, Row); 4]) {
  middle = (Column(3), Row(2))
  var dashes = List<Dash>()
  for end in ends {
    // A line that went the same way as another would run over its end.
    way = (on_grid(end) - on_grid(middle)).unit()
    if dashes.all(it => (on_grid(it.to) - on_grid(middle)).unit().dot(way) < 0.85) {
      dashes.push(Dash { from: middle, to: end, has_tower: end.0 % 2 == 0 })
    }
  }

  expect of(dashed(dashes)).is_empty()
}
