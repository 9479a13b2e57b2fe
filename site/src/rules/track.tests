// A straight line of 29 dominoes, with a bay on each side.
fn two_bays() -> Track {
  Track {
    points: List.filled_by(31, i => Vector { x: F64(i) }),
    bays: [
      Bay { first: 7, out: Vector { y: 1.0 }, height: 10.0 },
      Bay { first: 15, out: Vector { y: -1.0 }, height: 4.0 },
    ],
  }
}

// A bulge adds a circle less its own width, which is 4.57 gaps, and two sides if it's over 4 high.
test "the room is what the tallest bulges add" {
  expect two_bays().room() == 21
  expect Track { ..two_bays(), bays: [] }.room() == 0
}

test "a detour of any length keeps the dominoes one gap apart, and in their bays" {
  for detour in 0..=21 {
    pieces = two_bays().pieces(detour)
    expect pieces.size == 29 + detour
    expect pieces.all(piece => -4.001 <= piece.at.y <= 10.001)
    for i in 1..pieces.size {
      expect pieces[i - 1].at.distance_to(pieces[i].at).is_near(1.0, 0.02)
      expect pieces[i - 1].heading.dot(pieces[i].heading) > 30.0.to_radians().cos()
    }
  }
}

test "a short detour is one bulge" { expect two_bays().pieces(3).all(piece => piece.at.y <= 0.0) }
