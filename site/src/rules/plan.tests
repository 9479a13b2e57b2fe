import ./vector { at }

// Each line's number, and the positions of the spots at its ends.
fn joins(plan: Plan) -> List<(Int, Int, Int)> {
  plan.lines.map(line => (Int(line.number), Int(line.from), Int(line.to)))
}

fn one_line() -> Plan {
  var plan = Plan {}
  _ = plan.draw([at(200, 600), at(1200, 600)])
  plan
}

test "the first line starts with a push" {
  expect one_line().spots.map(spot => spot.role) == [Role.push, Role.joint]
  expect joins(one_line()) == [(1, 0, 1)]
}

test "a stroke from the middle of a line makes a fork, and the halves share the detour" {
  var plan = one_line()
  plan.set_detours([10])
  expect plan.draw([at(500, 610), at(500, 1000)]) == 3
  expect joins(plan) == [(1, 0, 2), (2, 2, 1), (3, 2, 3)]
  expect plan.spots[2].at == Point { x: 500, y: 600 }
  expect plan.lines.map(line => line.detour) == [3, 7, 0]
}

test "a stroke that leaves a line and comes back makes a fork and a meeting point" {
  var plan = one_line()
  _ = plan.draw([at(400, 600), at(700, 200), at(1000, 600)])
  expect joins(plan) == [(1, 0, 2), (2, 2, 3), (3, 3, 1), (4, 2, 3)]
}

test "a stroke that's too short, or only runs outside the floor, changes nothing" {
  var plan = one_line()
  expect plan.draw([at(700, 600), at(700, 640)]) is none
  expect plan.draw([at(-900, 100), at(-100, 100)]) is none
  expect plan.draw([at(1160, 600), at(1240, 600)]) is none
  expect plan == one_line()
}

test "towers keep their numbers, and a new one takes the first that's free" {
  var plan = one_line()
  for x in [1200, 1600, 2000] { plan.place(at(x, 600), :tower) }
  plan.erase_spot(2)
  expect plan.spots.map(spot => spot.tower_number) == [0, 1, 3]
  plan.place(at(2000, 600), :tower)
  plan.place(at(2000, 200), :tower)
  expect plan.spots.map(spot => spot.tower_number) == [0, 1, 3, 2]
}

test "erasing a line takes its loose end, and leaves a push" {
  var plan = one_line()
  _ = plan.draw([at(200, 200), at(900, 200)])
  plan.erase_line(0)
  expect plan.spots.map(spot => spot.at.y) == [600, 200, 200] and joins(plan) == [(2, 1, 2)]
}

test "erasing a push leaves its line, and erasing the joint that's left takes it" {
  var plan = one_line()
  plan.erase_spot(0)
  expect plan.spots[0].role == :joint and plan.lines.size == 1
  plan.erase_spot(0)
  expect plan == Plan {}
}

test "a saved plan whose line has lost its spot isn't read" {
  text = json.encode(one_line())
  expect json.try_decode<Plan>(text) == one_line()
  expect json.try_decode<Plan>(text.replace(`"to":1`, `"to":2`)) is none
}

test "a line follows its spot, and stays straight" {
  var plan = one_line()
  plan.move_spot(1, at(200, 100))
  expect plan.lines[0].bends.all(bend => bend.x == 200)
  expect curve.length(plan.curve_of(plan.lines[0])) == 500.0
}

test "a line bends where it's pulled, and keeps its ends" {
  var plan = one_line()
  plan.bend_line(0, at(700, 600), at(0, 200))
  expect plan.lines[0].bends.map(bend => bend.y).max() == 800 and plan.spots == one_line().spots
}

test "a loose end that's dropped on a line or a spot is joined to it" {
  var plan = one_line()
  _ = plan.draw([at(700, 1100), at(700, 800)])
  var on_spot = copy plan
  plan.move_spot(3, at(700, 605))
  plan.join(3)
  expect joins(plan) == [(1, 0, 3), (3, 3, 1), (2, 2, 3)] and plan.spots.size == 4
  on_spot.move_spot(3, at(200, 600))
  on_spot.join(3)
  expect joins(on_spot) == [(1, 0, 1), (2, 2, 0)] and on_spot.spots[0].role == :push
}

test "a loose end that's dropped between two spots is joined to the nearer" {
  var plan = one_line()
  _ = plan.draw([at(2000, 670), at(1200, 670)])
  _ = plan.draw([at(1600, 1100), at(1300, 900)])
  plan.move_spot(5, at(1200, 648))
  plan.join(5)
  expect joins(plan) == [(1, 0, 1), (2, 2, 3), (3, 4, 3)]
}

test "a tower that's dropped on a loose end takes its place, but not a push's" {
  var plan = one_line()
  plan.place(at(2000, 600), :tower)
  plan.move_spot(2, at(210, 600))
  plan.join(2)
  expect plan.spots.size == 3
  plan.move_spot(2, at(1210, 600))
  plan.join(2)
  expect plan.spots[1..] == [Spot { at: Point { x: 1200, y: 600 }, role: :tower, tower_number: 1 }]
}

test "a stroke that comes round onto itself makes a loop" {
  var plan = Plan {}
  _ = plan.draw([at(200, 600), at(1200, 600), at(1200, 200), at(700, 200), at(700, 600)])
  expect joins(plan) == [(1, 0, 1), (2, 1, 1)]
}

test "a small loop stays when two other lines are joined" {
  var plan = one_line()
  _ = plan.draw([at(1200, 600), at(1260, 570), at(1260, 630), at(1200, 600)])
  _ = plan.draw([at(500, 1000), at(500, 800)])
  expect joins(plan) == [(1, 0, 1), (2, 1, 1), (3, 2, 3)]
  plan.move_spot(3, at(500, 600))
  plan.join(3)
  expect joins(plan) == [(1, 0, 3), (4, 3, 1), (2, 1, 1), (3, 2, 3)]
}

type Step = Int where -1 <= it <= 4
data Place { x: Step, y: Step }

type Edit =
  | draw(Place, Place, Place)
  | place(Place, Role)
  | move(u8, Place)
  | bend(u8, Place)
  | erase_line(u8)
  | erase_spot(u8)

fn Place.vector(self) -> Vector { at(@x * 90, @y * 45) }

fn apply(edit plan: Plan, change: Edit) {
  (spots, lines) = (plan.spots.size, plan.lines.size)
  match change {
    :draw(a, b, c) => _ = plan.draw([a.vector(), b.vector(), c.vector()])
    :place(where_to, role) => if role != :joint { plan.place(where_to.vector(), role) }
    :move(i, to) => if spots > 0 {
      plan.move_spot(Int(i) % spots, to.vector())
      plan.join(Int(i) % spots)
    }
    :bend(i, by) => if lines > 0 { plan.bend_line(Int(i) % lines, at(0, 0), by.vector()) }
    :erase_line(i) => if lines > 0 { plan.erase_line(Int(i) % lines) }
    :erase_spot(i) => if spots > 0 { plan.erase_spot(Int(i) % spots) }
  }
}

test "in a crowded corner, names stay distinct and no joint is left loose" (changes: List<Edit>) {
  var plan = Plan {}
  for change in changes {
    apply(edit plan, change)
    towers = plan.spots.filter(spot => spot.role == :tower).map(spot => spot.tower_number)
    expect Set.of(towers).size == towers.size and not towers.has(0)
    expect Set.of(plan.lines.map(line => line.number)).size == plan.lines.size
    for i, spot in plan.spots {
      expect spot.role != :joint or plan.lines.any(line => line.from == i or line.to == i)
    }
  }
}

// Erasing takes lines away. So does bringing a line's two ends together, or squashing a loop flat
// against a wall.
fn may_take(plan: Plan, change: Edit, index: Size) -> Bool {
  line = plan.lines[index]
  ends = [line.from, line.to]
  match change {
    :erase_line(i) => Int(i) % plan.lines.size == index
    :erase_spot(i) | :move(i, _) => ends.has(Int(i) % plan.spots.size)
    :draw(_, _, last) => ends.any(
      end => plan.spots[end].at.vector().distance_to(Point(last.vector()).vector()) < 100.0
    )
    :place(_, _) | :bend(_, _) => false
  }
}

test "an edit takes away no line that it wasn't aimed at" (changes: List<Edit>) {
  var plan = Plan {}
  for change in changes {
    var after = plan
    apply(edit after, change)
    for i, line in plan.lines {
      expect may_take(plan, change, i) or after.lines.any(it => it.number == line.number)
    }

    plan = after
  }
}

fn corners(plan: Plan) -> List<(Int, Int, Int, Int)> {
  plan.furniture.map(it => (it.low.x, it.low.y, it.high.x, it.high.y))
}

test "furniture is cut off at the walls, and has to be 5 cm each way after that" {
  var plan = Plan {}
  plan.furnish(at(2600, 300), at(2350, -80))
  plan.furnish(at(100, 100), at(149, 900))
  plan.furnish(at(100, 1151), at(900, 1500))
  expect corners(plan) == [(2350, 0, 2400, 300)]

  // On this floor, 5 cm is 20 of the plan's units.
  plan.supplies.floor_cm = 600
  plan.furnish(at(100, 100), at(119, 900))
  plan.furnish(at(100, 100), at(120, 120))
  expect corners(plan)[1..] == [(100, 100, 120, 120)]
}

test "furniture that's moved keeps its size, and stops at the walls" {
  var plan = Plan {}
  plan.furnish(at(100, 100), at(400, 300))
  plan.move_furniture(0, at(-500, 5000))
  expect corners(plan) == [(0, 1000, 300, 1200)]
}

test "a plan that was saved before there was furniture is read" {
  text = json.encode(one_line())
  expect text.contains(`"furniture":[],`)
  expect json.try_decode<Plan>(text.replace(`"furniture":[],`, "")) == one_line()
}

fn waiting_line() -> Plan {
  var plan = one_line()
  plan.set_wait(0, 1.25)
  plan
}

test "a wait stays with its push, whichever is dropped on the other, the push or a line" {
  var plan = waiting_line()
  _ = plan.draw([at(200, 200), at(1200, 200)])
  (moved, to) = each((0, at(200, 200)), (0, at(700, 200)), (2, at(200, 600)), (0, at(200, 900)))
  plan.move_spot(Size(moved), to)
  plan.join(Size(moved))
  plan.place(to, :push)
  expect plan.spots.filter(it => it.role == :push).map(it => (it.at.vector(), it.wait))
    == [(to, Wait(1.25))]
}

test "a wait is gone once its push is erased or made a tower" {
  var plan = waiting_line()
  if each(true, false) { plan.erase_spot(0) } else { plan.place(at(200, 600), :tower) }
  plan.place(at(200, 600), :push)
  expect plan == one_line()
}

test "a wait is saved, and a plan that was saved before there were any has none" {
  text = json.encode(waiting_line())
  expect json.try_decode<Plan>(text) == waiting_line()
  before = text.replace(`,"wait":1.25`, "").replace(`,"wait":0.00`, "")
  expect not before.contains("wait") and json.try_decode<Plan>(before) == one_line()
}

test "a saved plan isn't read if a wait is out of range, or isn't a push's" {
  (was, now) = each(("1.25", "10.01"), ("1.25", "-1.00"), ("push", "tower"))
  expect json.try_decode<Plan>(json.encode(waiting_line()).replace(was, now)) is none
}
