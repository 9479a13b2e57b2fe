// Runs to start from.
import ./curve
import ./plan { Plan }
import ./supplies { Supplies }
import ./vector { at }

pub table Example | title: Str {
  three_towers    | "Three towers"
  two_hands       | "Two hands and a stray line"
  empty           | "An empty floor"
}

pub fn Example.plan(self, supplies: Supplies) -> Plan {
  var drawn = Plan(supplies)
  match self {
    :three_towers => three_towers(edit drawn)
    :two_hands => two_hands(edit drawn)
    :empty => {}
  }

  drawn
}

// Whether a plan is someone's own work, and not an empty floor or an example as it comes. The box,
// the trial and the floor make no difference.
pub fn is_own(drawn: Plan) -> Bool {
  Example.all.all(example => example.plan(drawn.supplies) != drawn)
}

fn three_towers(edit drawn: Plan) {
  sketch(edit drawn, [(130, 600), (480, 600)])
  sketch(edit drawn, [(480, 600), (620, 260), (1560, 230)])
  sketch(edit drawn, [(480, 600), (620, 960), (1300, 980)])
  sketch(edit drawn, [(480, 600), (1340, 610)])
  sketch(edit drawn, [(1340, 610), (1600, 530), (1880, 610)])
  sketch(edit drawn, [(1340, 610), (1560, 800), (1760, 1040), (2060, 900), (1880, 610)])
  sketch(edit drawn, [(1880, 610), (2140, 540), (2230, 280)])
  for tower in [at(1560, 230), at(2230, 280), at(1300, 980)] { drawn.place(tower, :tower) }
}

fn two_hands(edit drawn: Plan) {
  sketch(edit drawn, [(140, 1020), (300, 700), (620, 620)])
  sketch(edit drawn, [(2260, 1020), (2100, 700), (1900, 620)])
  sketch(edit drawn, [(620, 620), (1260, 760), (1900, 620)])
  sketch(edit drawn, [(620, 620), (640, 260), (1300, 220)])
  sketch(edit drawn, [(1900, 620), (1860, 420), (2040, 200), (2260, 200)])
  sketch(edit drawn, [(800, 1040), (1560, 1040)])
  drawn.place(at(2260, 1020), :push)
  for tower in [at(1300, 220), at(2260, 200), at(1560, 1040)] { drawn.place(tower, :tower) }
}

// Draws a line that swings past each of the corners.
fn sketch(edit drawn: Plan, corners: [(Int, Int)]) {
  _ = drawn.draw(curve.smoothed(curve.spaced(corners.map(((x, y)) => at(x, y)), 20.0), 50))
}
