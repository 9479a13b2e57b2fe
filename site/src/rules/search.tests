import ./choices { Room, Tangle, every_choice, ring }

fn expect_the_fewest(start: Design, spread: Count) {
  fewest = every_choice(start).filter(it => it.0 <= spread).map(it => it.1).min()
  expect cheapest(start, spread).map(it => it.tally().needed()) == fewest
}

test "no choice that brings the towers as close takes fewer dominoes" (
  tangle: Tangle,
  spread: Room,
) {
  expect_the_fewest(tangle.design(), spread)
}

test "nor does any where fronts race round a ring" {
  set_time_limit(120s)
  for seed in 0..600 { expect_the_fewest(ring(seed), seed % 2) }
}

test "a search that's cut short still brings the towers together, if anything can" {
  var dearer = 0
  for seed in 0..300 {
    (hurried, full) = (cheapest(ring(seed), 0, effort: 0), cheapest(ring(seed), 0))
    expect hurried.map(it => it.network().spread()) == full.map(_ => 0)
    if hurried != full { dearer += 1 }
  }

  expect dearer > 0
}
