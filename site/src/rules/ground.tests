import ./vector { at }

// Whether a stretch from (10, 20) to (20, 20) can be drawn out into a box whose top is at `top`.
fn fits(marks: [Vector], top: F64 = 10.0, kind: Kind = :dominoes) -> Bool {
  var ground = Ground(at(40, 30))
  stretch = List.filled_by(11, i => at(10 + i, 20))
  ground.mark(stretch, :dominoes)
  ground.mark(marks, kind)
  outline = [at(10, 20), Vector { x: 10, y: top }, Vector { x: 20, y: top }, at(20, 20)]
  ground.is_clear(stretch, outline, it => it == :kept_by(0))
}

test "a loop keeps a gap from the walls" { expect fits([], top: 1.0) and not fits([], top: 0.9) }

test "a loop keeps two gaps from other dominoes, and encloses none" {
  expect fits([at(15, 8), at(8, 15), at(22, 15)])
  (x, y) = each((15.0, 8.1), (8.1, 15.0), (21.9, 15.0), (15.0, 15.0), (15.0, 19.8))
  expect not fits([Vector { x, y }])
}

test "a loop may leave from beside something, if it comes no nearer" {
  expect fits([at(9, 20), Vector { x: 21, y: 20.5 }, Vector { x: 15, y: 20.5 }])
  expect not fits([at(9, 19)])
}

test "a place that's kept is only clear for the line that's keeping it" {
  expect fits([at(15, 15)], kind: :kept_by(0)) and not fits([at(15, 15)], kind: :kept_by(1))
}
