// A straight line of 15 dominoes in the middle of the usual floor, which has grown to each of some
// rooms in turn.
fn grown(rooms: [Int]) -> Track {
  var ground = Ground(Vector { x: 96.0, y: 48.0 })
  points = List.filled_by(17, i => Vector { x: 40.0 + F64(i), y: 24.0 })
  ground.mark(points, :dominoes)
  var winder = Winder(0, Track { points }, Towers {})
  for room in rooms { _ = winder.grow(edit ground, room) }

  winder.track
}

test "a line takes just the room that's wanted, and draws out one loop before it begins another" {
  expect grown([10]).room() == 10 and grown([10, 20, 30]).room() == 30
  expect grown([10, 20, 30]).branches.size == 1
  expect grown([10, 20, 30]).pieces(7) == grown([30]).pieces(7)
}

test "a short line can wind over most of an empty floor, in long sweeps" {
  track = grown([9999])
  expect track.room() > 700
  expect track.branches[..3].sum(it => it.pieces) > 150
}

test "every count up to the most is evenly spaced, turns gently, and keeps clear of itself" {
  set_time_limit(120s)
  track = grown([9999])
  for detour in 0..=track.room() {
    pieces = track.pieces(detour)
    expect pieces.size == 15 + detour
    expect pieces.all(it => 0.95 < it.at.x < 95.05 and 0.95 < it.at.y < 47.05)
    for i in 1..pieces.size {
      expect pieces[i - 1].at.distance_to(pieces[i].at).is_near(1.0, 0.02)
      expect pieces[i - 1].heading.dot(pieces[i].heading) > 30.0.to_radians().cos()
      if detour % 50 != 0 { continue }
      expect pieces[..max(i - 2, 0)].all(it => it.at.distance_to(pieces[i].at) > 1.9)
    }
  }
}
