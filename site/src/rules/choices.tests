// Generated designs whose lines fork and meet again, and a slow search through all their detours.
import random
import ./design { Design }
import ./models { SmallCount, link }
import ./network { Count, Link, Network, Role, at_once }

pub type Room = Int where 0 <= it <= 3
pub type End = Int where 0 <= it <= 6
pub data TangledLine { from: End, to: End, pieces: Room, room: Room, detour: Room }

// Each of the first five lines leads to a new spot, so most towers fall. The rest go anywhere.
pub data Tangle { second: Role, lines: [TangledLine; 7], spare: SmallCount }

// The box may be two short of what the straight lines need.
pub fn Tangle.design(self) -> Design {
  roles: List<Role> = [:push, @second, :joint, :tower, :tower, :tower]
  links = List.filled_by(7, i => {
    line = @lines[i]
    if i >= 5 { return link(line.from % 3, line.to % 6, line.pieces * 2) }
    source = line.from % min(i + 1, 3)
    if line.to < 4 { link(source, i + 1, line.pieces) } else { link(i + 1, source, line.pieces) }
  })

  rooms = @lines.map(line => Count(line.room))
  needed = Design(at_once(roles, links), rooms, 1, 0).tally().needed()
  var design = Design(at_once(roles, links), rooms, 1, needed + @spare - 2)
  for i, line in @lines { design.set_detour(i, line.detour - 1) }

  design
}

// A ring of a push and three joints, with a line across it and a tower on each joint. Fronts race
// each other round it, which generated tangles seldom have them do.
pub fn ring(seed: Int) -> Design {
  var rng = random.new(u64(seed))
  ends: List<(Size, Size)> = [(0, 1), (2, 0), (1, 3), (3, 2), (1, 2), (1, 4), (2, 5), (6, 3)]
  var links = List<Link>(), rooms = List<Count>()
  for (from, to) in ends {
    links.push(link(from, to, rng.below(4)))
    rooms.push(rng.below(4))
  }

  straight = at_once([:push, :joint, :joint, :joint, :tower, :tower, :tower], links)
  Design(straight, rooms, 0, links.sum(it => it.pieces) + 4 + rng.below(10))
}

// The same design with other waits. A joint that's given one becomes a push.
pub fn with_waits(design: Design, waits: [(Size, Count)]) -> Design {
  var straight = design.straight
  for (spot, wait) in waits {
    (straight.roles[spot], straight.waits[spot]) = (Role.push, wait)
  }

  var waiting = Design(straight, design.rooms, design.tower_pieces, design.box)
  for line, pieces in design.detours { waiting.set_detour(line, pieces) }

  waiting
}

// A ring with three pushes, whose hands race the fronts.
pub fn waiting_ring(seed: Int) -> Design {
  with_waits(ring(seed), [(0, seed % 3), (1 + seed % 2, seed / 3 % 7), (3, seed / 21 % 9)])
}

// Joints in a square, with the push in one corner and two towers for each row. Each joint is joined
// to the one before it or the one above, or to both if the lines are to meet again.
pub fn lattice(seed: Int, side: Int, meets_again: Bool, box: Count) -> Design {
  var rng = random.new(u64(seed))
  (joints, towers) = (side * side, side * 2)
  var links = List<Link>()
  for spot in 1..joints {
    var sources = List<Int>()
    if spot % side > 0 { sources.push(spot - 1) }
    if spot >= side { sources.push(spot - side) }
    if not meets_again { sources = [sources[rng.below(sources.size)]] }
    for source in sources { links.push(link(source, spot, 10 + rng.below(40))) }
  }

  for tower in 0..towers {
    links.push(link(rng.below(joints), joints + tower, 10 + rng.below(40)))
  }

  roles = List.filled_by(joints + towers, spot => if spot == 0 {
    Role.push
  } else if spot < joints {
    :joint
  } else {
    :tower
  })

  rooms = List.filled_by(links.size, _ => Count(rng.below(side * side * 20)))
  Design(at_once(roles, links), rooms, 0, box)
}

// The spread and the dominoes needed, for every way to lengthen the detours of a design.
pub fn every_choice(start: Design, from_line: Size = 0) -> List<(Int, Int)> {
  if from_line == start.rooms.size { return [(start.network().spread(), start.tally().needed())] }
  var found = List<(Int, Int)>()
  for pieces in start.detours[from_line]..=start.rooms[from_line] {
    found.append(every_choice(start.with_detour(from_line, pieces), from_line: from_line + 1))
  }

  found
}

// A push, two joints that are also joined to each other, and a tower beyond each joint. The towers
// can fall together on beat 10, but not on beat 9, when the later one falls as it's drawn.
pub fn diamond(box: Count) -> Design {
  straight = at_once(
    [:push, :joint, :joint, :tower, :tower],
    [link(0, 1, 3), link(0, 2, 6), link(1, 2, 1), link(1, 3, 2), link(2, 4, 2)],
  )

  Design(straight, [2, 1, 4, 1, 3], 0, box)
}
