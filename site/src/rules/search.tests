import ./choices { Room, Tangle, every_choice, lattice, ring, waiting_ring }

fn expect_the_fewest(start: Design, spread: Count) {
  fewest = every_choice(start).filter(it => it.0 <= spread).map(it => it.1).min()
  expect cheapest(start, spread).map(it => it.design.tally().needed()) == fewest
}

test "no choice that brings the towers as close takes fewer dominoes" (
  tangle: Tangle,
  spread: Room,
) {
  expect_the_fewest(tangle.design(), spread)
}

test "the search finds the fewest dominoes where fronts race round a ring" {
  set_time_limit(120s)
  for seed in 0..600 { expect_the_fewest(ring(seed), seed % 2) }
}

test "the search finds the fewest dominoes where hands race the fronts" {
  set_time_limit(120s)
  for seed in 0..600 { expect_the_fewest(waiting_ring(seed), seed / 5 % 2) }
}

// One ring in thousands is like these, where the search's first try isn't the answer.
const hard_rings = [5416, 6678, 8430, 20367, 29335, 32169, 41935, 50872, 55799, 58191]

test "the search finds the fewest dominoes where it has to choose which front gets to a joint first" {
  for seed in hard_rings { expect_the_fewest(ring(seed), seed % 2) }
}

// The fewest dominoes in detours, out of every way to pick one cause for each spot from this one
// on.
fn by_every_cause(start: Design, leeway: Leeway, demands: Demands, spot: Size) -> Int? {
  earliest = try demands.earliest()
  if spot == start.straight.roles.size {
    var firm = copy demands.limits
    for target in 1..spot {
      cause = demands.causes[target][0]
      firm.push(Limit { early: target, late: cause.source, beats: -cause.beats })
    }

    ways = retiming.ways_in(leeway.shortest, leeway.slowest)
    return kept_to(start, thrift.least_overrun(earliest, demands.latest, firm, ways)).detours.sum()
  }

  demands.causes[spot]
    .filter_map(cause => {
      var chosen = demands
      chosen.causes[spot] = [cause]
      by_every_cause(start, leeway, chosen, spot + 1)
    })
    .min()
}

// These have 18 lines and room for long detours, which is far too many choices to try them all.
test "on a larger run, the search passes over no cheaper order of the fronts" {
  set_time_limit(120s)
  var hard = 0
  for seed in 0..150 {
    (start, spread) = (lattice(seed, 3, true, 0), Count(seed % 3 * 10))
    leeway = Leeway(start)
    fewest = by_every_cause(start, leeway, leeway.demands(spread), 1)
    expect cheapest(start, spread).map(it => it.design.detours.sum()) == fewest
    if cheapest(start, spread, effort: 2 * 18 * 18).map(it => it.design.detours.sum()) != fewest {
      hard += 1
    }
  }

  expect hard >= 10
}

test "a search that's cut short still brings the towers together, if anything can" {
  var dearer = 0
  for seed in 0..300 {
    (hurried, full) = (cheapest(ring(seed), 0, effort: 0), cheapest(ring(seed), 0))
    expect hurried.map(it => it.design.network().spread()) == full.map(_ => 0)
    if hurried?.design != full?.design { dearer += 1 }
  }

  expect dearer > 0
}

// A ring has 8 lines, so each try takes an effort of 64.
test "wherever a search is stopped, it has the fewest dominoes or says that it was cut short" {
  var dearer = 0
  for seed in hard_rings {
    (start, spread) = (ring(seed), Count(seed % 2))
    fewest = every_choice(start).filter(it => it.0 <= spread).map(it => it.1).min()
    for tries in 0..12 {
      found = cheapest(start, spread, effort: tries * 64) else panic("no detours")
      if found.design.tally().needed() == fewest { continue }
      expect found.is_cut_short
      dearer += 1
    }

    expect cheapest(start, spread)?.is_cut_short == false
  }

  expect dearer > hard_rings.size
}
