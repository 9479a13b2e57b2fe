import ./network { Role }
import ./supplies { Supplies }
import ./vector { at }

// A line comes down to each of two spots, and a third line has its loose end at (1500, 900).
fn two_spots(spots: [(Vector, Role)]) -> Plan {
  var drawn = Plan(Supplies {})
  _ = drawn.draw([at(2000, 900), at(1500, 900)])
  for (place, role) in spots {
    _ = drawn.draw([Vector { x: 1000.0 + (place.x - 1000.0) * 6.0, y: 100.0 }, place])
    if role != :joint { drawn.place(place, role) }
  }

  drawn
}

// Drags a tool from that loose end.
fn dragged(drawn: Plan, tool: Tool, to: Vector) -> Plan {
  (laid, from) = (Layout(drawn), at(1500, 900))
  var stroke = Stroke(tool, from, aim(drawn, laid, from, 10.0), 10.0)
  stroke.extend(to, aim(drawn, laid, to, 10.0))
  stroke.applied_to(drawn)
}

// What's where, and how many ends it has, leaving out the names and the order.
fn spots_of(drawn: Plan) -> List<(Int, Int, Int, Int)> {
  List
    .filled_by(drawn.spots.size, i => {
      spot = drawn.spots[i]
      ends = drawn.lines.count(line => line.from == i) + drawn.lines.count(line => line.to == i)
      (spot.at.x, spot.at.y, Int(spot.role), Int(ends))
    })
    .sorted()
}

test "which of two spots a tool lands on doesn't depend on which was there first" {
  tool = each(Tool.draw, :move, :push, :tower, :erase)
  roles = each([Role.joint, Role.joint], [Role.tower, Role.joint], [Role.tower, Role.tower])
  left = (at(974, 600), roles[0])
  right = (at(1027, 600), roles[1])
  (one, other) = (two_spots([left, right]), two_spots([right, left]))
  for x in [950, 985, 999, 1002, 1015, 1050] {
    for y in [530, 600, 630] {
      expect spots_of(dragged(one, tool, at(x, y))) == spots_of(dragged(other, tool, at(x, y)))
    }
  }
}

test "a tap on a long detour never turns its line's push into a tower, or its tower into a push" {
  var drawn = Plan(Supplies {})
  _ = drawn.draw([at(1000, 600), at(1400, 600)])
  drawn.place(at(1400, 600), :tower)
  drawn.set_detours([300])
  laid = Layout(drawn)
  tool = each(Tool.push, :tower)
  for piece in laid.tracks[0].pieces(300) {
    point = piece.at * laid.gap
    if drawn.spot_near(point, 120.0) is not none { continue }
    tapped = Stroke(tool, point, aim(drawn, laid, point, 10.0), 10.0).applied_to(drawn)
    expect tapped.spots[..2] == drawn.spots and tapped.lines.size == 2
  }
}
