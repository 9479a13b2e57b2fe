// Generated drawings. Their lines join a few fixed places, so that they often fork and meet again.
import random
import ./curve
import ./models { SmallCount, SmallSpot }
import ./network { Role }
import ./plan { Plan }
import ./supplies { Hundredths, Supplies, Wait }
import ./vector { Vector, at }

pub type Bow = Int where -2 <= it <= 2
pub data SketchedLine { from: SmallSpot, to: SmallSpot, bow: Bow, detour: SmallCount }

// As in a small network, the first place has a push and the last two have towers.
pub data Sketch { roles: [Role; 3], lines: [SketchedLine; 7] }

const places = [(300, 600), (900, 300), (900, 900), (1500, 600), (2100, 300), (2100, 1000)]

fn place(spot: Int) -> Vector { at(places[spot].0, places[spot].1) }

// A detour here may be longer than the room that there is for it.
pub fn Sketch.plan(self, supplies: Supplies) -> Plan {
  var drawn = Plan(supplies)
  for spot, role in [Role.push, @roles[0], @roles[1], @roles[2], :tower, :tower] {
    if role != :joint { drawn.place(place(spot), role) }
  }

  for line in @lines {
    (from, to) = (place(line.from), place(line.to))
    aside = (to - from).unit().turned() * F64(line.bow) * 130.0
    _ = drawn.draw([from, from.toward(to, 0.5) + aside, to])
  }

  drawn.set_detours(List.filled_by(drawn.lines.size, i => @lines[i % 7].detour))
  drawn
}

// For page tests, which are too slow for many generated inputs.
pub fn random_sketch(seed: Int) -> Sketch {
  var rng = random.new(u64(seed))
  var lines = [SketchedLine { from: 0, to: 1, bow: 0, detour: 0 }; 7]
  for edit line in lines {
    from = rng.below(6)
    line = SketchedLine {
      from,
      to: (from + 1 + rng.below(5)) % 6,
      bow: rng.below(5) - 2,
      detour: rng.below(10),
    }
  }

  Sketch { roles: [:joint, :joint, Role.all[rng.below(3)]], lines }
}

// A crooked grid of 58 lines with a tower at the end of each row, which is too much for the search.
pub fn large_grid() -> Plan {
  var rng = random.new(0), drawn = Plan(Supplies { floor_cm: 600, spacing_mm: 15 })
  spots = List.filled_by(
    35,
    i => at(100 + i % 7 * 314 + rng.below(90), 100 + i / 7 * 200 + rng.below(90)),
  )

  for i, spot in spots {
    if i % 7 > 0 { _ = drawn.draw([spots[i - 1], spot]) }
    if i >= 7 { _ = drawn.draw([spots[i - 7], spot]) }
  }

  for i in 6..35 by 7 { drawn.place(spots[i], :tower) }

  drawn
}

// A line from (150, 600) to a fork, and then a straight line from there to each tower.
pub fn fork_to(towers: [Vector], supplies: Supplies, fork: Vector = at(600, 600)) -> Plan {
  var drawn = Plan(supplies)
  _ = drawn.draw([at(150, 600), fork])
  for tower in towers { _ = drawn.draw([fork, tower]) }
  for tower in towers { drawn.place(tower, :tower) }

  drawn
}

// The fork that many tests start from. Its lines A to D have 17, 17, 63 and 44 dominoes at the
// usual spacing.
pub fn first_fork(supplies: Supplies) -> Plan {
  fork_to([at(1000, 300), at(2250, 600), at(1700, 1000)], supplies)
}

// Line C lies between two longer ones, and has to pass its tower to find room.
pub fn hemmed_in_fork() -> Plan {
  fork_to([at(2000, 150), at(1300, 600), at(2000, 1050)], Supplies {})
}

// Straight lines, each from a push at (x, y) to a tower at (2250, y).
pub fn lines_from(pushes: [Vector]) -> Plan {
  var drawn = Plan(Supplies {})
  for push in pushes {
    tower = Vector { ..push, x: 2250 }
    _ = drawn.draw([push, tower])
    drawn.place(push, :push)
    drawn.place(tower, :tower)
  }

  drawn
}

// Line A has 81 dominoes and line B has 41.
pub fn the_pair() -> Plan { lines_from([at(150, 300), at(1150, 900)]) }

// A fork with three towers, on a nearly empty floor.
pub fn plain_run(seed: Int, supplies: Supplies) -> Plan {
  var rng = random.new(u64(seed)), towers = List<Vector>()
  (x, y) = (450 + rng.below(351), 500 + rng.below(201))
  for down in [200, 600, 1000] {
    towers.push(at(x + 400 + rng.below(1901 - x), down - 80 + rng.below(161)))
  }

  fork_to(towers, supplies, fork: at(x, y))
}

// Three straight lines across the floor, each from a push of its own to a tower.
pub fn three_hands(seed: Int, supplies: Supplies) -> Plan {
  var rng = random.new(u64(seed)), drawn = Plan(supplies)
  for down in [200, 600, 1000] {
    push = at(150 + rng.below(900), down - 80 + rng.below(161))
    tower = at(1500 + rng.below(801), down - 80 + rng.below(161))
    _ = drawn.draw([push, tower])
    drawn.place(push, :push)
    drawn.place(tower, :tower)
  }

  drawn
}

// The plan with a wait of up to so many hundredths for each push.
pub fn with_random_waits(take drawn: Plan, seed: Int, most: Int) -> Plan {
  var rng = random.new(u64(seed))
  for spot in 0..drawn.spots.size {
    if drawn.spots[spot].role == :push {
      drawn.set_wait(spot, Wait(Hundredths.units(rng.below(most + 1))))
    }
  }

  drawn
}

// Up to six wandering lines, some of which fork from others, on a floor of any size.
pub fn doodle(seed: Int) -> Plan {
  var rng = random.new(u64(seed))
  floor_cm = [120, 180, 240, 240, 360][rng.below(5)]
  var drawn = Plan(Supplies { floor_cm, spacing_mm: 20 + rng.below(41) })
  for _ in 0..=rng.below(6) {
    var corners: List<Vector> = [at(rng.below(2400), rng.below(1200))]
    if not drawn.spots.is_empty() and rng.below(3) > 0 {
      corners[0] = drawn.spots[rng.below(drawn.spots.size)].at.vector()
    }

    for i in 0..=rng.below(3) {
      corners.push(corners[i] + at(rng.below(1400) - 700, rng.below(800) - 400))
    }

    _ = drawn.draw(curve.smoothed(curve.spaced(corners, 20.0), rng.below(60)))
    if rng.below(3) > 0 { drawn.place(corners[corners.size - 1], :tower) }
    if rng.below(9) == 0 { drawn.place(corners[0], :tower) }
  }

  drawn
}
