import random
import ./curve
import ./sketches { doodle, first_fork }
import ./supplies { Supplies }
import ./vector { at }

// Line C runs along y = 600, from the fork at x = 600 to tower 2 at x = 2250.
fn named_under(pieces: [(Int, Int, Int, Int)]) -> Text {
  var drawn = first_fork(Supplies {})
  drawn.place(at(200, 1000), :push)
  for (left, top, right, bottom) in pieces { drawn.furnish(at(left, top), at(right, bottom)) }

  of(drawn, layout.sketched(drawn)).names(drawn)
}

test "whatever is on furniture is named once, and nothing else is" {
  expect named_under([(1400, 560, 1500, 640), (1450, 590, 1900, 700)]) == "line C"
  expect named_under([(2100, 500, 2400, 700)]) == "line C and tower 2"
  expect named_under([(2280, 500, 2400, 700)]) == "tower 2"
  expect named_under([(900, 200, 2400, 650)]) == "lines B and C and towers 1 and 2"
  expect named_under([(1400, 400, 1500, 575), (2310, 500, 2400, 700)]) == ""
}

test "a push or a joint is named by its lines, if it has any" {
  expect named_under([(575, 605, 625, 700)]) == "lines A, B, C and D"
  expect named_under([(50, 550, 145, 650)]) == "line A"
  expect named_under([(150, 950, 250, 1050)]) == "a push"
}

// Measures each push, joint and line against the plan's first piece of furniture. Gives whether
// each line is marked.
fn expect_exact_marks(drawn: Plan) -> List<Bool> {
  area = drawn.furniture.first()?.area() else return []
  laid = layout.sketched(drawn)
  (found, reach) = (of(drawn, laid), laid.gap / 2.0)
  for i, spot in drawn.spots {
    if spot.role == :tower { continue }
    expect found.spots.has(i) == (area.distance_to(spot.at.vector()) <= reach)
  }

  ends = found.stretches.flat_map(it => [it.from, it.to])
  expect ends.all(it => area.distance_to(it) < reach + 0.001)
  List.filled_by(drawn.lines.size, i => {
    marks = found.stretches.filter(it => it.line == drawn.lines[i].number)
    points = laid.tracks[i].points.map(it => it * laid.gap)
    for step in 1..points.size {
      for point in curve.divided(points[step - 1..step + 1], 20) {
        if area.distance_to(point) > reach - 0.001 { continue }
        expect marks.any(it => point.distance_to_segment(it.from, it.to) < 0.001)
      }
    }

    not marks.is_empty()
  })
}

// A doodle, and a piece of furniture anywhere on the floor.
fn cluttered(seed: Int) -> Plan {
  var drawn = doodle(seed), rng = random.new(u64(seed))
  corner = at(rng.below(2000), rng.below(900))
  drawn.furnish(corner, corner + at(100 + rng.below(300), 100 + rng.below(200)))
  drawn
}

test "just what's within half a spacing of furniture is marked, wherever that stands" {
  are_marked = List.filled_by(200, seed => cluttered(seed)).flat_map(it => expect_exact_marks(it))
  expect are_marked.count(it => it) > 30
}

// A doodle, and a piece of furniture with a corner close to one of its spots or bends.
fn grazed(seed: Int) -> Plan {
  var drawn = doodle(seed), rng = random.new(u64(seed))
  places = drawn.spots.map(it => it.at) + drawn.lines.filter_map(it => it.bends.get(5))
  if places.is_empty() { return drawn }
  corner = places[rng.below(places.size)].vector() + at(rng.below(41) - 20, rng.below(41) - 20)
  drawn.furnish(corner, corner + at([-200, 200][rng.below(2)], [-150, 150][rng.below(2)]))
  drawn
}

test "just what's within half a spacing of furniture is marked, on whichever side" {
  are_marked = List.filled_by(400, seed => grazed(seed)).flat_map(it => expect_exact_marks(it))
  expect are_marked.count(it => it) > 200 and are_marked.count(it => not it) > 200
}

test "a push that's just half a spacing from a corner is marked, and its line is named" {
  (spacing_mm, across, down) = each((20, 6, 8), (30, 9, 12), (50, 15, 20), (26, 5, 12), (34, 8, 15))
  for x in 1000..1020 {
    var drawn = Plan(Supplies { spacing_mm })
    drawn.furnish(at(600, 400), at(x, 600))
    _ = drawn.draw([at(x + across, 600 + down), at(1700, 900)])
    found = of(drawn, layout.sketched(drawn))
    expect found.spots == [0] and found.names(drawn) == "line A"
  }
}
