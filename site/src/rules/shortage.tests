import ./choices { Room, Tangle, every_choice, lattice, waiting_ring, with_waits }
import ./models { link }
import ./network { Network, at_once }

fn widened(design: Design, more: [Count]) -> Design {
  Design.for_timing(design.straight, List.filled_by(more.size, i => design.rooms[i] + more[i]))
}

fn can_come_together(design: Design) -> Bool { retiming.soonest(design, 0) is not none }

// The first two towers share line 1.
fn forked(pieces: [Count], rooms: [Count]) -> Design {
  ends: List<(Size, Size)> = [(0, 1), (1, 2), (2, 3), (4, 2), (1, 5)]
  straight = at_once(
    [:push, :joint, :joint, :tower, :tower, :tower],
    List.filled_by(5, i => link(ends[i].0, ends[i].1, pieces[i])),
  )

  Design.for_timing(straight, rooms)
}

// The towers fall at beats 12, 22 and 42.
test "room that two towers need is asked for once, on the line that they share" {
  expect of(forked([1, 5, 3, 13, 39], [0, 5, 2, 0, 0])) == [0, 15, 8, 0, 0]
}

test "on lines that only fork, no less room would do, by trying every choice" (
  pieces: [Room; 5],
  rooms: [Room; 5],
) {
  drawn = forked(pieces.map(it => Count(it * 2)), rooms.map(it => Count(it)))
  design = with_waits(drawn, [(0, each(0, 7))])
  more = of(design)
  expect every_choice(widened(design, more)).any(it => it.0 == 0)
  for line in 0..5 {
    if more[line] == 0 { continue }
    var less = copy more
    less[line] -= 1
    expect every_choice(widened(design, less)).all(it => it.0 > 0)
  }
}

test "on a large run, the room is enough, and where it only forks no figure could be lower" {
  set_time_limit(120s)
  meets_again = each(true, false)
  for seed in 0..30 {
    roomy = lattice(seed, 5, meets_again, 0)
    design = Design.for_timing(roomy.straight, roomy.rooms.map(room => room / 20))
    more = of(design)
    expect not can_come_together(design) and can_come_together(widened(design, more))
    for line in 0..more.size {
      if meets_again or more[line] == 0 { continue }
      var less = copy more
      less[line] -= 1
      expect not can_come_together(widened(design, less))
    }
  }
}

test "where lines meet again, the room is enough, and some line is named if any is needed" (
  tangle: Tangle,
) {
  design = tangle.design()
  expect can_come_together(widened(design, of(design)))
  expect can_come_together(design.straightened()) or of(design).sum() > 0
}

test "the room that's asked for goes by the waits" {
  pair = Design.for_timing(
    at_once([:push, :push, :tower, :tower], [link(0, 2, 81), link(1, 3, 41)]),
    [5, 7],
  )
  expect [0, 13, 40, 250].map(wait => of(with_waits(pair, [(1, wait)])))
    == [[0, 33], [0, 20], [0, 0], [205, 0]]
  for seed in 0..300 {
    design = waiting_ring(seed)
    expect can_come_together(widened(design, of(design)))
  }
}

test "the lines are named in one sentence" {
  (b, c, d) = (
    Shortage { number: 2, pieces: 12 },
    Shortage { number: 3, pieces: 1 },
    Shortage { number: 4, pieces: 3 },
  )
  expect sentence([c]) == "Line C needs room for 1 more domino."
  expect sentence([b, d]) == "Line B needs room for 12 more dominoes, and line D for 3."
  expect sentence([b, c, d])
    == "Line B needs room for 12 more dominoes, line C for 1, and line D for 3."
}
