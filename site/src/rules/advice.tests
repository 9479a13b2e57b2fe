import ./models { SmallCount, SmallLink, link, small_network }
import ./network { Count, Role }

// The towers fall at beats 12, 22 and 42. The first two share line 1, and the run takes 64
// dominoes.
fn three_towers(box: Count, rooms: [Count] = [99, 99, 99, 99, 99]) -> Design {
  straight = Network {
    roles: [:push, :joint, :joint, :tower, :tower, :tower],
    links: [link(0, 1, 1), link(1, 2, 5), link(2, 3, 3), link(2, 4, 13), link(1, 5, 39)],
  }

  Design(straight, rooms, 0, box)
}

fn suggested(design: Design) -> List<Count>? { advise(design).suggestion.map(it => it.detours) }

test "a detour goes on the line that two early towers share" {
  expect three_towers(64).tally().spare == 0
  expect suggested(three_towers(94)) == [0, 20, 10, 0, 0]
  expect advise(three_towers(94)).obstacle is none
}

test "what doesn't fit on the shared line goes on the branches" {
  expect suggested(three_towers(200, rooms: [99, 5, 99, 99, 99])) == [0, 5, 25, 15, 0]
}

test "a box that's one short gets as close as it can, and says what's missing" {
  expect suggested(three_towers(93)) == [0, 20, 9, 0, 0]
  expect advise(three_towers(93)).obstacle == some(:box(1))
}

test "nothing is suggested when even the straight lines need more than the box holds" {
  expect advise(three_towers(60)) == Advice { suggestion: none, obstacle: :box(34) }
}

test "a crowded floor is named as the obstacle" {
  crowded = three_towers(200, rooms: [99, 5, 12, 99, 99])
  expect suggested(crowded) == [0, 5, 12, 2, 0] and advise(crowded).obstacle == some(:floor)
}

test "a tower that has no room of its own is held back along with its neighbor" {
  expect suggested(three_towers(200, rooms: [99, 99, 0, 99, 99])) == [0, 20, 0, 0, 0]
}

test "detours made by hand are kept, unless they use up the box" {
  expect suggested(three_towers(200).with_detour(0, 30)) == [30, 20, 10, 0, 0]
  expect suggested(three_towers(94).with_detour(0, 30)) == [0, 20, 10, 0, 0]
  expect suggested(three_towers(94).with_detour(0, 50)) == [0, 20, 10, 0, 0]
}

test "both ways to a tower are lengthened, when they're equally quick" {
  straight = Network {
    roles: [:push, :tower, :tower],
    links: [link(0, 1, 5), link(0, 1, 5), link(0, 2, 9)],
  }

  expect suggested(Design(straight, [9, 9, 9], 0, 99)) == [4, 4, 0]
}

test "with plenty of room and dominoes, the towers always end up together" (
  roles: [Role; 3],
  links: List<SmallLink>,
) {
  design = Design(small_network(roles, links), List.filled(links.size, 99), 1, 99_999)
  advice = advise(design)
  after = (advice.suggestion else design).network()
  expect advice.obstacle is none and after.spread() == 0
  expect after.finales().max() == design.network().finales().max()
}

type Room = Int where 0 <= it <= 3

// The fewest beats between the towers, and then the fewest dominoes, out of every choice there is.
fn best_by_trying_all(design: Design, from_line: Size) -> (Int, Int)? {
  if from_line == design.rooms.size {
    return if design.fits_the_box() {
      (design.network().spread(), design.tally().detours)
    } else {
      none
    }
  }

  var best = List<(Int, Int)>()
  for pieces in 0..=design.rooms[from_line] {
    if best_by_trying_all(design.with_detour(from_line, pieces), from_line + 1) is some(found) {
      best.push(found)
    }
  }

  best.min()
}

test "on lines that only fork, no choice of detours does better" (
  pieces: [Room; 5],
  rooms: [Room; 5],
  spare: SmallCount,
) {
  ends: List<(Size, Size)> = [(0, 1), (1, 2), (2, 3), (2, 4), (1, 5)]
  straight = Network {
    roles: [:push, :joint, :joint, :tower, :tower, :tower],
    links: List.filled_by(5, i => link(ends[i].0, ends[i].1, pieces[i])),
  }

  design = Design(straight, rooms.map(room => Count(room)), 0, pieces.sum() + 3 + spare)
  advised = advise(design).suggestion else design
  expect best_by_trying_all(design, 0) == (advised.network().spread(), advised.tally().detours)
}
