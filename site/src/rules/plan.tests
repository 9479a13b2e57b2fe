fn at(x: F64, y: F64) -> Vector { Vector { x, y } }

// Each line's number, and the positions of the spots at its ends.
fn joins(plan: Plan) -> List<(Int, Int, Int)> {
  plan.lines.map(line => (Int(line.number), Int(line.from), Int(line.to)))
}

fn one_line() -> Plan {
  var plan = Plan {}
  _ = plan.draw([at(200, 600), at(1200, 600)])
  plan
}

test "the first line starts with a push" {
  expect one_line().spots.map(spot => spot.role) == [Role.push, Role.joint]
  expect joins(one_line()) == [(1, 0, 1)]
}

test "a stroke from the middle of a line makes a fork, and the halves share the detour" {
  var plan = one_line()
  plan.set_detours([10])
  expect plan.draw([at(500, 610), at(500, 1000)]) == 3
  expect joins(plan) == [(1, 0, 2), (2, 2, 1), (3, 2, 3)]
  expect plan.spots[2].at == Point { x: 500, y: 600 }
  expect plan.lines.map(line => line.detour) == [3, 7, 0]
}

test "a stroke that leaves a line and comes back makes a fork and a meeting point" {
  var plan = one_line()
  _ = plan.draw([at(400, 600), at(700, 200), at(1000, 600)])
  expect joins(plan) == [(1, 0, 2), (2, 2, 3), (3, 3, 1), (4, 2, 3)]
}

test "a stroke that's too short, or only runs outside the floor, changes nothing" {
  var plan = one_line()
  expect plan.draw([at(700, 600), at(700, 640)]) is none
  expect plan.draw([at(-900, 100), at(-100, 100)]) is none
  expect plan.draw([at(1160, 600), at(1240, 600)]) is none
  expect plan == one_line()
}

test "towers keep their numbers, and a new one takes the first that's free" {
  var plan = one_line()
  for x in [1200.0, 1600.0, 2000.0] { plan.place(at(x, 600), :tower) }
  plan.erase_spot(2)
  expect plan.spots.map(spot => spot.tower_number) == [0, 1, 3]
  plan.place(at(2000, 600), :tower)
  plan.place(at(2000, 200), :tower)
  expect plan.spots.map(spot => spot.tower_number) == [0, 1, 3, 2]
}

test "erasing a line takes its loose end, and leaves a push" {
  var plan = one_line()
  _ = plan.draw([at(200, 200), at(900, 200)])
  plan.erase_line(0)
  expect plan.spots.map(spot => spot.at.y) == [600, 200, 200] and joins(plan) == [(2, 1, 2)]
}

test "erasing a push leaves its line, and erasing the joint that's left takes it" {
  var plan = one_line()
  plan.erase_spot(0)
  expect plan.spots[0].role == :joint and plan.lines.size == 1
  plan.erase_spot(0)
  expect plan == Plan {}
}

test "a saved plan whose line has lost its spot isn't read" {
  text = json.encode(one_line())
  expect json.try_decode<Plan>(text) == one_line()
  expect json.try_decode<Plan>(text.replace(`"to":1`, `"to":2`)) is none
}
