import ./advice
import ./examples { Example }
import ./network { Count }
import ./sketches { doodle, large_grid, plain_run, random_sketch }
import ./supplies { Supplies }
import ./vector { at }

fn one_line(supplies: Supplies) -> Plan {
  var drawn = Plan(supplies)
  _ = drawn.draw([at(200, 600), at(1200, 600)])
  drawn
}

fn straight_pieces(drawn: Plan) -> Int { Layout(drawn).design.straight.links[0].pieces }

// The line is a meter long on the usual floor, and the spots at its ends aren't counted.
test "a line's count follows the spacing and the size of the floor" {
  expect straight_pieces(one_line(Supplies {})) == 39
  expect straight_pieces(one_line(Supplies { spacing_mm: 50 })) == 19
  expect straight_pieces(one_line(Supplies { floor_cm: 480 })) == 79
}

test "a wait is laid out in the beats of today's trial, and changes no count" {
  (supplies, beats) = each((Supplies {}, 40), (Supplies { trial_seconds: 1.45 }, 32))
  var drawn = one_line(supplies)
  drawn.set_wait(0, 1.60)
  for design in [Layout(drawn).design, sketched(drawn).design] {
    expect design.network().beats() == [some(Count(beats)), some(Count(beats + 40))]
    expect design.tally() == Layout(one_line(supplies)).design.tally()
  }
}

test "a line stops at the foot of a tower" {
  var drawn = one_line(Supplies {})
  drawn.place(at(each(200, 1200), 600), :tower)
  expect straight_pieces(drawn) == 37
}

test "a line that's hemmed in has no room, and loses its detour" {
  var drawn = one_line(Supplies {})
  drawn.set_detours([30])
  expect Layout(drawn).design.detours == [30]
  _ = drawn.draw([at(200, 530), at(1200, 530)])
  _ = drawn.draw([at(200, 670), at(1200, 670)])
  expect Layout(drawn).design.rooms[0] == 0 and Layout(drawn).design.detours[0] == 0
}

type Step = Int where 0 <= it <= 12
data Stroke { corners: [(Step, Step); 3], has_tower: Bool }

fn scribbled(strokes: [Stroke], supplies: Supplies) -> Plan {
  var drawn = Plan(supplies)
  for stroke in strokes {
    corners = stroke.corners.map(((x, y)) => at(x * 200, y * 100))
    _ = drawn.draw(corners)
    if stroke.has_tower { drawn.place(corners[2], :tower) }
  }

  drawn
}

fn distance_to_any(point: Vector, others: [Vector]) -> F64 {
  others.map(other => point.distance_to(other)).min() else F64.infinity()
}

test "the longest detours stay on the floor, and clear of each other" (strokes: [Stroke; 4]) {
  layout = Layout(scribbled(strokes, Supplies {}))
  stretched = layout.tracks.map(it => it.pieces(it.room()).map(piece => piece.at))
  for line, pieces in stretched {
    for i, piece in pieces {
      expect 0.5 < piece.x < 95.5 and 0.5 < piece.y < 47.5

      // Lines can be drawn touching, so this is only about the dominoes that a detour has moved.
      if distance_to_any(piece, layout.tracks[line].points) < 1.5 { continue }
      expect i == 0 or piece.distance_to(pieces[i - 1]).is_near(1.0, 0.1)
      for other, theirs in stretched {
        far_along = if other == line { theirs[..max(i - 3, 0)] } else { theirs[..] }
        expect distance_to_any(piece, far_along) > 1.3
      }
    }
  }
}

test "a detour changes nothing else about the layout" (strokes: [Stroke; 3]) {
  var drawn = scribbled(strokes, Supplies { spacing_mm: 40 })
  before = Layout(drawn)
  drawn.set_detours(before.design.rooms)
  after = Layout(drawn)
  expect after.tracks == before.tracks and after.design.straightened() == before.design
  expect after.design.detours == before.design.rooms
}

test "the longest detour keeps off a tower that stands beside its line" {
  var drawn = one_line(Supplies {})
  tower = at(each(400, 500, 600, 700), each(420, 780))
  drawn.place(tower, :tower)
  layout = Layout(drawn)
  track = layout.tracks[0]
  pieces = track.pieces(track.room()).map(piece => piece.at * layout.gap)
  expect track.room() > 0 and distance_to_any(tower, pieces) > tower_radius + layout.gap
}

test "a line that doubles back still has its detour's dominoes a gap apart" {
  layout =
    Layout(scribbled([Stroke { corners: [(0, 9), (0, 8), (0, 12)], has_tower: true }], Supplies {}))
  track = layout.tracks[0]
  expect track.room() > 20
  for detour in 1..=track.room() {
    pieces = track.pieces(detour)

    // The first few are at the fold itself.
    for i in 3..pieces.size {
      expect pieces[i].at.distance_to(pieces[i - 1].at).is_near(1.0, 0.06)
    }
  }
}

// These are the rooms that the page gave when a detour had only the bays beside its line.
test "a run that was saved with its longest detours opens with all of them" {
  (drawn, longest) = each(
    (Example.three_towers.plan(Supplies {}), [10, 69, 48, 27, 18, 46, 41].map(it => Count(it))),
    (Example.two_hands.plan(Supplies {}), [75, 36, 110, 43, 43, 33].map(it => Count(it))),
    (doodle(1337), [4, 0, 2, 45, 0].map(it => Count(it))),
    (doodle(6384), [0, 5, 0, 0, 0, 0].map(it => Count(it))),
  )

  expect site_of(drawn).bay_rooms == longest
  expect Layout(drawn.with_detours(longest)).design.detours == longest
}

test "no line has less room than its bays, and some lines need those for it" {
  set_time_limit(120s)
  var keeping = 0
  for drawn in List.filled_by(200, seed => doodle(seed)) + [large_grid()] {
    laid = Layout(drawn)
    for line, room in site_of(drawn).bay_rooms { expect laid.design.rooms[line] >= room }

    keeping += laid.tracks.count(it => not it.bays.is_empty())
  }

  expect keeping > 0
}

test "while it's dragged, a run has the counts and the shapes that it will have when it's let go" {
  set_time_limit(120s)
  var compared = 0
  for seed in 0..100 {
    bare = doodle(seed)
    drawn = bare.with_detours(Layout(bare).design.rooms.map(room => room * (seed % 5) / 3))
    (quick, full) = (sketched(drawn), Layout(drawn))

    // A sketch may stop before it finds that the floor has to be shared out again.
    if full.tracks.any(it => not it.bays.is_empty()) { continue }
    expect quick.design.network() == full.design.network()
    for line, detour in full.design.detours {
      expect quick.tracks[line].pieces(detour) == full.tracks[line].pieces(detour)
    }

    compared += 1
  }

  expect compared > 70
}

test "a run that comes together with only its bays still does, from the same box" {
  set_time_limit(120s)
  var together = 0
  for seed in 0..150 {
    supplies = Supplies { box: 200 + seed * 2 }
    for drawn in [plain_run(seed, supplies), random_sketch(seed).plan(supplies).straightened()] {
      Site { bay_rooms, straight, .. } = site_of(drawn)
      plain = Design(straight, bay_rooms, supplies.tower_pieces, supplies.box)
      if advice.advise(plain).obstacle is not none { continue }
      expect advice.advise(Layout(drawn).design).obstacle is none
      together += 1
    }
  }

  expect together > 100
}
