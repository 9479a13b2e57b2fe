import ./examples { Example }
import ./layout { Layout }
import ./supplies { Supplies }
import ./vector { Vector }

fn sentences(drawn: Plan) -> List<Text> {
  lines(drawn, Layout(drawn).design).map(line => line.outcome.sentence())
}

test "a second push meets the first, and a stray line is told apart" {
  expect sentences(Example.two_hands.plan(Supplies {})) == [
    "Sets off C and D",
    "Sets off C and E",
    "Meets head on, 23 + 28",
    "Topples tower 1",
    "Topples tower 2",
    "Nothing topples it",
  ]
}

test "the slower of two lines to a tower arrives second, and a loose end just ends" {
  (push, tower) = (Vector { x: 200, y: 600 }, Vector { x: 1200, y: 600 })
  var drawn = Plan(Supplies {})
  _ = drawn.draw([push, Vector { x: 700, y: 200 }, tower])
  _ = drawn.draw([tower, push])
  _ = drawn.draw([push, Vector { x: 200, y: 1000 }])
  drawn.place(tower, :tower)
  expect sentences(drawn) == ["Arrives second", "Topples tower 1", "Ends there"]
}
