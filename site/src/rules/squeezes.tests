import random
import ./curve
import ./supplies { Supplies }
import ./vector { at }

fn drawing(strokes: [List<(Int, Int)>]) -> Plan {
  var drawn = Plan(Supplies {})
  for stroke in strokes { _ = drawn.draw(stroke.map(it => at(it.0, it.1))) }

  drawn
}

fn marks(drawn: Plan, gap: F64) -> List<Squeeze> { of(drawn, gap, crossings.of(drawn)) }

fn named(drawn: Plan, gap: F64) -> List<Count> {
  Set.of(marks(drawn, gap).flat_map(it => it.lines)).keys().sorted()
}

// At 100 mm from the fork, the first pair are 29 mm apart, and the second 20.
test "a fork is marked only if its lines are still too close four spacings on" {
  expect named(drawing([[(200, 600), (1200, 600)], [(200, 600), (1200, 900)]]), 25.0) == []
  narrow = drawing([[(200, 600), (1200, 600)], [(200, 600), (1200, 800)]])
  expect named(narrow, 25.0) == [1, 2]
  expect marks(narrow, 25.0).all(it => it.points.all(point => 295.0 < point.x < 330.0))
}

test "a crossing is marked only if its lines are still too close four spacings on" {
  expect named(drawing([[(200, 600), (1200, 600)], [(200, 450), (1200, 750)]]), 25.0) == []
  expect named(drawing([[(200, 600), (1200, 600)], [(200, 520), (1200, 680)]]), 25.0) == [1, 2]
}

test "crossings that share a mark are each left out, however close the spacing" {
  drawn = drawing([[(200, 600), (1200, 600)], [(700, 200), (700, 1000)], [(740, 100), (740, 1100)]])
  expect crossings.of(drawn).size == 1 and named(drawn, 6.0) == []
}

test "an end that stops just short of another line is marked" {
  drawn = drawing([[(200, 600), (1200, 600)], [(707, 200), (707, 560)]])
  expect named(drawn, 40.0) == [] and named(drawn, 40.1) == [1, 2]
}

test "a line that doubles back is marked, and a corner or a loop isn't" {
  expect named(drawing([[(200, 600), (1200, 600), (300, 660)]]), 25.0) == [1]
  expect named(drawing([[(200, 600), (1200, 600), (1200, 200)]]), 25.0) == []
  ring = drawing([[(200, 600), (800, 600), (800, 200), (200, 200), (200, 600)]])
  expect ring.spots.size == 1 and named(ring, 25.0) == []
}

test "a line whose end curls round to its own side is marked" {
  expect named(drawing([[(200, 600), (1200, 600), (1200, 200), (700, 200), (700, 560)]]), 50.0)
    == [1]
}

// Crooked strokes in a corner of the floor, which often fork, cross, touch and double back.
fn scribble(seed: Int) -> Plan {
  var rng = random.new(u64(seed)), strokes = List<List<(Int, Int)>>()
  for _ in 0..3 {
    var corners = List<(Int, Int)>()
    for _ in 0..2 + rng.below(3) { corners.push((rng.below(16) * 45, rng.below(12) * 45)) }

    strokes.push(corners)
  }

  drawing(strokes)
}

// A slow model, which compares every pair of points on the lines. It gives each point that's too
// close to a line, with both their numbers. Every limit is made stricter by `doubt`.
fn by_every_pair(drawn: Plan, gap: F64, doubt: F64) -> List<(Vector, Count, Count)> {
  dotted = drawn.lines.map(line => curve.spaced(drawn.curve_of(line), 2.0))
  bridges = crossings.of(drawn).flat_map(it => it.places)
  var found = List<(Vector, Count, Count)>()
  for a, one in drawn.lines {
    for b, other in drawn.lines {
      var left_out = copy bridges
      for spot, it in drawn.spots {
        (ours, theirs) =
          ([one.from, one.to].count(end => end == spot), [other.from, other.to].has(spot))

        if (a == b and ours == 2) or (a != b and ours > 0 and theirs) {
          left_out.push(it.at.vector())
        }
      }

      step = curve.length(drawn.curve_of(one)) / F64(dotted[a].size - 1)
      for i, point in dotted[a] {
        if left_out.any(it => it.distance_to(point) <= 4.0 * gap + doubt) { continue }
        for j, near in dotted[b] {
          is_other_part = a != b or F64((i - j).abs()) * step > 4.0 * gap + doubt
          if is_other_part and point.distance_to(near) < gap - doubt {
            found.push((point, one.number, other.number))
            break
          }
        }
      }
    }
  }

  found
}

test "the marks are where a slow model finds too little room, and nowhere else" {
  set_time_limit(120s)
  var marked = 0
  for seed in 0..120 {
    (drawn, gap) = (scribble(seed), [6.0, 15.0, 25.0, 60.0][seed % 4])
    found = marks(drawn, gap)
    if not found.is_empty() { marked += 1 }

    // The code looks every quarter of a spacing, and the model every 2 units.
    for (point, one, other) in by_every_pair(drawn, gap, gap / 4.0) {
      expect found.any(
        mark => mark.lines.has(one)
          and mark.lines.has(other)
          and curve.nearest(mark.points, point, gap / 4.0) is not none
      )
    }

    possible = by_every_pair(drawn, gap, -2.0)
    for mark in found {
      expect mark.points.all(point => possible.any(it => it.0.distance_to(point) < 2.0))
      expect mark.lines.all(line => possible.any(it => it.1 == line or it.2 == line))
    }
  }

  expect 30 < marked < 110
}
