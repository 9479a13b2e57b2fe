import ./choices { Tangle, diamond, every_choice, lattice, ring, waiting_ring, with_waits }
import ./models { SmallCount, SmallLink, link, small_network }
import ./network { Count, Role, at_once }

// The towers fall at beats 12, 22 and 42. The first two share line 1, and the run takes 64
// dominoes.
fn three_towers(box: Count, rooms: [Count] = [99, 99, 99, 99, 99]) -> Design {
  straight = at_once(
    [:push, :joint, :joint, :tower, :tower, :tower],
    [link(0, 1, 1), link(1, 2, 5), link(2, 3, 3), link(2, 4, 13), link(1, 5, 39)],
  )

  Design(straight, rooms, 0, box)
}

fn suggested(design: Design) -> List<Count>? { advise(design).suggestion.map(it => it.detours) }

test "a detour goes on the line that two early towers share" {
  expect three_towers(64).tally().spare == 0
  expect suggested(three_towers(94)) == [0, 20, 10, 0, 0]
  expect advise(three_towers(94)).obstacle is none
}

test "what doesn't fit on the shared line goes on the branches" {
  expect suggested(three_towers(200, rooms: [99, 5, 99, 99, 99])) == [0, 5, 25, 15, 0]
}

test "a box that's one short gets as close as it can, and says what's missing" {
  expect suggested(three_towers(93)) == [0, 20, 9, 0, 0]
  expect advise(three_towers(93)).obstacle == some(:box(1))
}

test "nothing is suggested when even the straight lines need more than the box holds" {
  expect advise(three_towers(60)) == Advice { suggestion: none, obstacle: :box(34) }
}

test "a crowded floor is named as the obstacle" {
  crowded = three_towers(200, rooms: [99, 5, 12, 99, 99])
  expect suggested(crowded) == [0, 5, 12, 2, 0] and advise(crowded).obstacle == some(:floor)
}

test "a tower that has no room of its own is held back along with its neighbor" {
  expect suggested(three_towers(200, rooms: [99, 99, 0, 99, 99])) == [0, 20, 0, 0, 0]
}

test "detours made by hand are kept, unless they use up the box" {
  expect suggested(three_towers(200).with_detour(0, 30)) == [30, 20, 10, 0, 0]
  expect suggested(three_towers(94).with_detour(0, 30)) == [0, 20, 10, 0, 0]
  expect suggested(three_towers(94).with_detour(0, 50)) == [0, 20, 10, 0, 0]
}

test "both ways to a tower are lengthened, when they're equally quick" {
  straight = at_once([:push, :tower, :tower], [link(0, 1, 5), link(0, 1, 5), link(0, 2, 9)])

  expect suggested(Design(straight, [9, 9, 9], 0, 99)) == [4, 4, 0]
}

test "with plenty of room and dominoes, the towers always end up together" (
  roles: [Role; 3],
  links: List<SmallLink>,
) {
  design = Design(small_network(roles, links), List.filled(links.size, 99), 1, 99_999)
  advice = advise(design)
  after = (advice.suggestion else design).network()
  expect advice.obstacle is none and after.spread() == 0
  expect after.finales().max() == design.network().finales().max()
}

type Room = Int where 0 <= it <= 3

// The fewest beats between the towers, and then the fewest dominoes, out of every choice there is.
fn best_by_trying_all(design: Design, from_line: Size) -> (Int, Int)? {
  if from_line == design.rooms.size {
    return if design.fits_the_box() {
      (design.network().spread(), design.tally().detours)
    } else {
      none
    }
  }

  var best = List<(Int, Int)>()
  for pieces in 0..=design.rooms[from_line] {
    if best_by_trying_all(design.with_detour(from_line, pieces), from_line + 1) is some(found) {
      best.push(found)
    }
  }

  best.min()
}

test "on lines that only fork, no choice of detours does better" (
  pieces: [Room; 5],
  rooms: [Room; 5],
  spare: SmallCount,
) {
  ends: List<(Size, Size)> = [(0, 1), (1, 2), (2, 3), (2, 4), (1, 5)]
  straight = at_once(
    [:push, :joint, :joint, :tower, :tower, :tower],
    List.filled_by(5, i => link(ends[i].0, ends[i].1, pieces[i])),
  )

  design = Design(straight, rooms.map(room => Count(room)), 0, pieces.sum() + 3 + spare)
  advised = advise(design).suggestion else design
  expect best_by_trying_all(design, 0) == (advised.network().spread(), advised.tally().detours)
}

test "the floor isn't blamed when holding the last tower back would do" {
  expect suggested(diamond(23)) == [2, 0, 0, 1, 0] and advise(diamond(23)).obstacle is none
  expect advise(diamond(20)).obstacle is none
  expect advise(diamond(19)).obstacle == some(:box(1))
}

test "detours made by hand are kept then too" {
  drawn = diamond(99)
  var straight = drawn.straight
  straight.roles[0] = :joint
  design = Design(
    at_once(straight.roles + [:push], straight.links + [link(5, 0, 4)]),
    drawn.rooms + [9],
    0,
    99,
  ).with_detour(5, 3)
  expect suggested(design) == [2, 0, 0, 1, 0, 3]
}

test "the box isn't blamed when a cheaper choice fits it" {
  straight = at_once(
    [:push, :joint, :joint, :joint, :tower, :tower, :tower],
    [
      link(0, 1, 1), link(2, 0, 1), link(1, 3, 0), link(3, 2, 2), link(1, 2, 0),
      link(1, 4, 0), link(2, 5, 2), link(6, 3, 0),
    ],
  )

  design = Design(straight, [3, 1, 1, 1, 2, 1, 3, 0], 0, 12)
  expect suggested(design) == [1, 0, 0, 0, 0, 1, 0, 0] and advise(design).obstacle is none
}

fn closest_by_trying_all(start: Design) -> Int? {
  every_choice(start).filter(it => it.1 <= start.box).map(it => it.0).min()
}

// Compares all that the advice says with what trying every choice shows, and gives the obstacle.
fn expect_the_best_advice(design: Design) -> Obstacle? {
  advice = advise(design)
  if design.network().finales().size < 2 {
    expect advice == Advice { suggestion: none, obstacle: none }
    return none
  }

  fewest = every_choice(design.straightened()).filter(it => it.0 == 0).map(it => it.1).min()
  expect advice.obstacle == match fewest {
    none => some(Obstacle.floor)
    some(needed) if needed > design.box => some(Obstacle.box(needed - design.box))
    some(_) => none
  }

  after = advice.suggestion else design
  closest = closest_by_trying_all(design.straightened())
  expect closest == if after.fits_the_box() { some(after.network().spread()) } else { none }
  if closest_by_trying_all(design) == closest {
    for line, by_hand in design.detours { expect after.detours[line] >= by_hand }
  }

  // Taking the advice leaves no more to give, and doesn't change what's in the way.
  expect advise(after) == Advice { suggestion: none, obstacle: advice.obstacle }
  advice.obstacle
}

test "where lines meet again, the advice is as close as any choice, and blames rightly" (
  tangle: Tangle,
) {
  _ = expect_the_best_advice(tangle.design())
}

test "where fronts race round a ring, the advice is as close as any choice, and blames rightly" {
  set_time_limit(120s)
  found =
    List.filled_by(400, seed => expect_the_best_advice(ring(seed).with_detour(seed % 8, seed % 3)))
  expect found.has(none) and found.has(some(:floor)) and found.has(some(:box(1)))
}

test "where the pushes wait, the advice is as close as any choice, and blames rightly" (
  tangle: Tangle,
  waits: [SmallCount; 2],
) {
  _ = expect_the_best_advice(with_waits(tangle.design(), [(0, waits[0]), (2, waits[1])]))
}

test "where hands race the fronts, the advice is as close as any choice, and blames rightly" {
  set_time_limit(120s)
  found = List.filled_by(
    400,
    seed => expect_the_best_advice(waiting_ring(seed).with_detour(seed % 8, seed % 3)),
  )
  expect found.has(none) and found.has(some(:floor)) and found.has(some(:box(1)))
}

// The first push has a tower that falls at beat 30. Its front gets to the second push at beat 10,
// and that one's tower falls 5 beats after it.
fn overtaken(wait: Count, rooms: [Count]) -> Design {
  straight = at_once([:push, :push, :tower, :tower], [link(0, 1, 9), link(1, 2, 4), link(0, 3, 29)])
  with_waits(Design(straight, rooms, 0, 999), [(1, wait)])
}

test "a detour can hold a front back until a push's hand comes, and no longer" {
  expect suggested(overtaken(25, [99, 0, 0])) == [15, 0, 0]
  expect suggested(overtaken(22, [99, 3, 0])) == [12, 3, 0]
  expect advise(overtaken(22, [99, 0, 0])).obstacle == some(:floor)
  expect suggested(overtaken(22, [99, 0, 0])) == [12, 0, 0]
  expect suggested(overtaken(10, [99, 0, 0])) is none
}

// These have 62 or 98 lines, which is too many for the search to finish.
test "on a huge run, a box with the dominoes that were missing brings the towers together" {
  set_time_limit(120s)
  meets_again = each(true, false)
  var blamed = 0
  for seed in 0..12 {
    obstacle = advise(lattice(seed, 7, meets_again, 0)).obstacle
    some(:box(short) | :maybe_box(short)) = obstacle else continue
    blamed += 1
    advice = advise(lattice(seed, 7, meets_again, Count(short)))
    expect advice.obstacle is none and advice.suggestion.map(it => it.network().spread()) == 0
    by_one: Obstacle = if obstacle is some(:box(_)) { :box(1) } else { :maybe_box(1) }
    expect advise(lattice(seed, 7, meets_again, Count(short - 1))).obstacle == by_one
  }

  expect blamed > 0
}

// The search as it would go if the page could wait for it to end.
fn fewest_unhurried(design: Design) -> Int? {
  search.cheapest(design, 0, effort: 1_000_000_000_000).map(it => it.design.tally().needed())
}

test "a large run that fits the box isn't told that it needs more" {
  design = lattice(1, 5, true, 2064)
  expect fewest_unhurried(design) == 2064
  expect advise(design).obstacle.map(it => it.sentence())
    == "To fall together, they may need up to 23 dominoes more than the box holds. This run is too large to try every way."
}

// These have 32 or 50 lines. The search finishes on some of them, and is cut short on others.
test "on a large run, when the box is said to be short by so many, no fewer would do" {
  set_time_limit(120s)
  var exact = 0
  for seed in 0..60 {
    design = lattice(seed, 4 + seed % 2, true, 0)
    some(:box(short)) = advise(design).obstacle else continue
    expect fewest_unhurried(design) == short
    exact += 1
  }

  expect exact >= 20
}
