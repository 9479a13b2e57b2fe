import ./vector { at }

test "a curve is divided by its length, and not by its corners" {
  corner = [at(0, 0), at(30, 0), at(30, 10)]
  expect length(corner) == 40.0
  expect divided(corner, 2) == [at(0, 0), at(20, 0), at(30, 10)]
}

test "a curve that goes nowhere can still be divided" {
  expect spaced([at(5, 5), at(5, 5)], 10.0) == [at(5, 5), at(5, 5), at(5, 5)]
}

test "smoothing cuts a corner and keeps the ends" {
  expect smoothed([at(0, 0), at(8, 0), at(8, 8)], 1) == [at(0, 0), at(6, 2), at(8, 8)]
}

test "the nearest point has to be within reach" {
  points = [at(0, 0), at(10, 0), at(20, 0)]
  expect nearest(points, at(12, 0), 15.0) == 1 and nearest(points, at(40, 0), 15.0) is none
}

test "segments cross only where both of them are" {
  expect crossing(at(0, 0), at(8, 0), at(2, -1), at(2, 3)) == at(2, 0)
  expect crossing(at(0, 0), at(8, 0), at(2, 1), at(2, 3)) is none
  expect crossing(at(0, 0), at(8, 0), at(0, 1), at(8, 1)) is none
}
