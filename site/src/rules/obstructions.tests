import random
import ./curve
import ./sketches { doodle, fork_to }
import ./supplies { Supplies }

fn at(x: Int, y: Int) -> Vector { Vector { x: F64(x), y: F64(y) } }

// Line C runs along y = 600, from the fork at x = 600 to tower 2 at x = 2250.
fn named_under(pieces: [(Int, Int, Int, Int)]) -> Text {
  var drawn = fork_to([(1000, 300), (2250, 600), (1700, 1000)], Supplies {})
  drawn.place(at(200, 1000), :push)
  for (left, top, right, bottom) in pieces { drawn.furnish(at(left, top), at(right, bottom)) }

  of(drawn, layout.sketched(drawn)).names(drawn)
}

test "whatever is on furniture is named once, and nothing else is" {
  expect named_under([(1400, 560, 1500, 640), (1450, 590, 1900, 700)]) == "line C"
  expect named_under([(2100, 500, 2400, 700)]) == "line C and tower 2"
  expect named_under([(2280, 500, 2400, 700)]) == "tower 2"
  expect named_under([(900, 200, 2400, 650)]) == "lines B and C and towers 1 and 2"
  expect named_under([(1400, 400, 1500, 575), (2310, 500, 2400, 700)]) == ""
}

test "a push or a joint is named by its lines, if it has any" {
  expect named_under([(575, 605, 625, 700)]) == "lines A, B, C and D"
  expect named_under([(50, 550, 145, 650)]) == "line A"
  expect named_under([(150, 950, 250, 1050)]) == "a push"
}

test "a line is marked if it runs over furniture, and not if it keeps a spacing away" {
  var marked = 0
  for seed in 0..200 {
    var drawn = doodle(seed), rng = random.new(u64(seed))
    corner = at(rng.below(2000), rng.below(900))
    drawn.furnish(corner, corner + at(100 + rng.below(300), 100 + rng.below(200)))
    (laid, area) = (layout.sketched(drawn), drawn.furniture[0].area())
    found = of(drawn, laid).stretches
    expect found.all(
      it => area.distance_to(it.from) < laid.gap and area.distance_to(it.to) < laid.gap
    )
    for i, line in drawn.lines {
      points = curve.spaced(laid.tracks[i].points.map(it => it * laid.gap), 1.0)
      if not points.any(it => area.has(it)) { continue }
      expect found.any(it => it.line == line.number)
      marked += 1
    }
  }

  expect marked > 30
}
