import ./curve

fn facing(degrees: F64) -> Vector {
  Vector { x: degrees.to_radians().cos(), y: degrees.to_radians().sin() }
}

fn piece(x: F64, y: F64, degrees: F64) -> Piece {
  Piece { at: Vector { x, y }, heading: facing(degrees) }
}

// Checks that a loop is as long as it says, and turns no tighter than it may. Gives its last piece.
fn expect_smooth(shape: Loop, reach: F64) -> Piece {
  outline = shape.outline(reach)
  expect curve.length(outline.map(it => it.at)).is_near(shape.length(reach), 0.06)
  for i in 1..outline.size {
    (before, after) = (outline[i - 1], outline[i])
    step = before.at.distance_to(after.at)
    expect step < 1.01 and before.heading.distance_to(after.heading) <= step / turn_radius + 0.001
    expect (after.at - before.at).unit().dot(after.heading) > 0.99
  }

  outline[outline.size - 1]
}

// Two quarter circles and a half circle, all of radius 2, and two sides that are 10 long.
test "a hairpin from a straight stretch is a circle and two sides" {
  shape = hairpin(piece(0, 0, 0), piece(8, 0, 0), 1.0, facing(90)) else panic("it's wide enough")
  expect shape.length(10.0).is_near(4.0 * pi + 20.0, 0.001)
  expect shape.length(shape.lowest()).is_near(8.0, 0.001)
  expect shape.outline(10.0).map(it => it.at.y.round()).max() == 14.0
}

test "a hairpin needs a wider stretch to go out at a slant, and can't go out behind it" {
  expect hairpin(piece(0, 0, 0), piece(7.9, 0, 0), 1.0, facing(90)) is none
  expect hairpin(piece(0, 0, 0), piece(11, 0, 0), 1.0, facing(45)) is none
  expect hairpin(piece(0, 0, 0), piece(12, 0, 0), 1.0, facing(45)) is not none
  expect hairpin(piece(0, 0, 0), piece(12, 0, 0), 1.0, facing(-90)) is none
}

test "a hairpin of any length is smooth, and rejoins its stretch" {
  side = each(1.0, -1.0)
  end = each(piece(13, 0, 0), piece(12, 3, 25), piece(12, -3, -25))
  shape = hairpin(piece(0, 0, 0), end, side, facing(side * each(65.0, 90.0, 110.0))) else return
  shortest = shape.length(shape.lowest())
  for added in 0..40 {
    reach = shape.reach_for(shortest + F64(added))
    expect shape.length(reach).is_near(shortest + F64(added), 0.001)
    last = expect_smooth(shape, reach)
    expect last.at.distance_to(end.at) < 0.01 and last.heading.distance_to(end.heading) < 0.01
  }
}

// The tower is 20 gaps ahead, and the line stops 1.6 from its middle.
test "a swing of any length is smooth, keeps off its tower, and ends facing it" {
  tower = Tower { spot: 0, center: Vector { x: 20.0 }, radius: 2.0 }
  shape = swing(piece(0, 0, 0), Vector { x: 18.4 }, tower, each(1.0, -1.0), each(1.0, 2.5))
    else panic("there's room to turn")
  expect shape.length(shape.lowest()) < 19.4
  for added in 1..60 {
    reach = shape.reach_for(18.4 + F64(added))
    last = expect_smooth(shape, reach)
    expect (last.at + last.heading * 1.6).distance_to(tower.center) < 0.01
    points = curve.spaced(shape.outline(reach).map(it => it.at), 1.0)
    expect points[..points.size - 3].all(it => it.distance_to(tower.center) > 4.0)
  }

  // By now it has passed the tower, and comes to it from behind.
  expect expect_smooth(shape, 60.0).heading.x < -0.8
}

test "a sparse outline leaves out only the points along its straight runs" {
  shape = hairpin(piece(0, 0, 0), piece(8, 0, 0), 1.0, facing(90)) else panic("it's wide enough")
  reach = each(-2.0, 0.5, 30.0)
  lengths = [false, true].map(
    is_sparse => curve.length(shape.outline(reach, is_sparse: is_sparse).map(it => it.at))
  )
  expect lengths[0].is_near(lengths[1], 0.001)
}
