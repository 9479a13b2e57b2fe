import ./models { SmallCount, SmallLink, topple_one_by_one, waiting_network }
import ./network { Role }

test "fronts that meet head on share the line, and the earlier one gets more" {
  sweep = Sweep { pieces: 10, head: 3, tail: 7 }
  expect sweep.is_head_on() and sweep.shares() == Shares { head: 7, tail: 3 }
  expect sweep.fallen(8) == Shares { head: 5, tail: 1 }
  expect [3, 4, 8, 11].map(beat => sweep.fronts(beat).map(it => "{it}").join(" "))
    == ["", "0", "4 9", ""]
  expect (sweep.start(), sweep.end()) == (3, 10)
}

test "a domino that both fronts reach together falls once" {
  sweep = Sweep { pieces: 5, head: 0, tail: 0 }
  expect sweep.fallen(3) == Shares { head: 3, tail: 2 }
}

test "a front that comes too late finds the line already down" {
  sweep = Sweep { pieces: 5, head: 20, tail: 2 }
  expect not sweep.is_head_on() and sweep.shares() == Shares { head: 0, tail: 5 }
  expect (sweep.start(), sweep.end()) == (2, 7)
}

test "every piece falls when it does in the slow model" (
  roles: [Role; 3],
  waits: [SmallCount; 4],
  links: List<SmallLink>,
) {
  run = waiting_network(roles, each([0; 4], waits), links)
  model = topple_one_by_one(run)
  var at: Int = run.roles.size
  for sweep in sweeps(run) {
    expected = model[at..at + sweep.pieces]
    for piece, beat in expected { expect sweep.beat_of(piece) == beat.map(fell => Int(fell)) }
    if expected.filter_map(beat => beat).max() is some(last) { expect sweep.end() == last }
    at += sweep.pieces
  }
}
