import ./examples { Example }
import ./layout { Layout }
import ./models { topple_one_by_one }
import ./sketches { Sketch }
import ./supplies { Supplies }
import ./vector { Vector }

fn sentences(drawn: Plan) -> List<Text> {
  lines(drawn, Layout(drawn).design).map(line => line.outcome.sentence())
}

test "a second push meets the first, and a stray line is told apart" {
  expect sentences(Example.two_hands.plan(Supplies {})) == [
    "Sets off C and D",
    "Sets off C and E",
    "Meets head on, 23 + 28",
    "Topples tower 1",
    "Topples tower 2",
    "Nothing topples it",
  ]
}

test "the slower of two lines to a tower arrives second, and a loose end just ends" {
  (push, tower) = (Vector { x: 200, y: 600 }, Vector { x: 1200, y: 600 })
  var drawn = Plan(Supplies {})
  _ = drawn.draw([push, Vector { x: 700, y: 200 }, tower])
  _ = drawn.draw([tower, push])
  _ = drawn.draw([push, Vector { x: 200, y: 1000 }])
  drawn.place(tower, :tower)
  expect sentences(drawn) == ["Arrives second", "Topples tower 1", "Ends there"]
}

// For each line, the beats of the spot at its head, of its own dominoes and of the spot at its
// tail.
fn falls_along(run: Network) -> List<List<Count?>> {
  model = topple_one_by_one(run)
  var found = List<List<Count?>>(), at: Int = run.roles.size
  for link in run.links {
    found.push([model[link.from]] + model[at..at + link.pieces] + [model[link.to]])
    at += link.pieces
  }

  found
}

fn follows(earlier: Count?, later: Count?) -> Bool { earlier is some(beat) and later == beat + 1 }

// What becomes of a line, going only by when each domino falls in the slow model.
fn watched(drawn: Plan, run: Network, line: Size) -> Outcome {
  all_falls = falls_along(run)
  (link, forward, backward) = (run.links[line], all_falls[line], all_falls[line].reversed())
  if forward[1] is none { return :never_falls }
  from_head = run.roles[link.from] != :tower and follows(forward[0], forward[1])
  from_tail = run.roles[link.to] != :tower and follows(backward[0], backward[1])
  if from_head and from_tail {
    var head = 1
    while head < link.pieces and follows(forward[head], forward[head + 1]) { head += 1 }

    return :head_on(Shares { head, tail: link.pieces - head })
  }

  (spot, last) = if from_head { (link.to, backward) } else { (link.from, forward) }
  if not follows(last[1], last[0]) { return :too_late }
  if run.roles[spot] == :tower { return :topples(drawn.spots[spot].tower_number) }
  var next = List<Count>()
  for i, other in run.links {
    (head, tail) = (all_falls[i], all_falls[i].reversed())

    // A domino that two fronts reach together goes to the one from the line's head.
    is_taken = follows(tail[2], tail[1]) and (other.pieces > 1 or run.roles[other.from] != :tower)
    if (other.from == spot and follows(head[0], head[1]))
        or (other.to == spot and follows(tail[0], tail[1]) and not is_taken) {
      next.push(drawn.lines[i].number)
    }
  }

  if next.is_empty() { :dead_end } else { :sets_off(next.sorted()) }
}

test "what's said of each line is what happens in the slow model" (sketch: Sketch) {
  drawn = sketch.plan(Supplies { floor_cm: 120, spacing_mm: 40 })
  design = Layout(drawn).design
  reports = lines(drawn, design)
  expect reports.map(line => line.number) == drawn.lines.map(line => line.number).sorted()
  for line in reports {
    expect line.outcome == watched(drawn, design.network(), line.index)
  }
}
