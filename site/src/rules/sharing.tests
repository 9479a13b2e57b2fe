import ./advice { advise }
import ./design { Design }
import ./layout { Layout }
import ./retiming
import ./sketches { first_fork, fork_to, hemmed_in_fork, plain_run, three_hands, with_random_waits }
import ./supplies { Supplies }
import ./vector { at }

test "the lines that need room get it, however far they have to go" {
  (spacing_mm, wanted) = each((25, [0, 46, 0, 19]), (35, [0, 33, 0, 14]))
  drawn = first_fork(Supplies { spacing_mm })
  advice = advise(Layout(drawn).design)
  expect advice.obstacle is none and advice.suggestion.map(it => it.detours) == wanted
}

test "the box has no say in how the floor is shared" {
  expect Layout(first_fork(Supplies { box: 220 })).tracks
    == Layout(first_fork(Supplies { box: 900, tower_pieces: 50 })).tracks
}

test "a line that lies between two others passes its tower, whichever way it was drawn" {
  var drawn = fork_to([at(2000, 150), at(2000, 1050)], Supplies {})
  (fork, tower) = (at(600, 600), at(1300, 600))
  _ = drawn.draw(if each(true, false) { [fork, tower] } else { [tower, fork] })
  drawn.place(tower, :tower)
  laid = Layout(drawn)
  expect advise(laid.design).suggestion.map(it => it.detours) == [0, 0, 0, 31]
  pieces = laid.tracks[3].pieces(31)
  expect pieces.any(it => it.at.x * laid.gap > 1500.0)
  for i in 1..pieces.size {
    expect pieces[i - 1].at.distance_to(pieces[i].at).is_near(1.0, 0.02)
  }
}

test "most plain runs can be brought together" {
  set_time_limit(120s)
  (spacing_mm, least) = each((25, 90), (35, 80))
  runs = List.filled_by(100, seed => plain_run(seed, Supplies { box: 900, spacing_mm }))
  expect runs.count(drawn => advise(Layout(drawn).design).obstacle is none) >= least
}

// In this run, a loop of line D would fill the only way out for line C.
test "a line doesn't take floor that another needs, if it can go elsewhere" {
  drawn = plain_run(12, Supplies { box: 900, spacing_mm: 35 })
  expect advise(Layout(drawn).design).obstacle is none
}

test "a hemmed-in line has room to follow when the others are held back by hand" {
  design = Layout(hemmed_in_fork()).design
  expect advise(design.with_detour(1, 30)).suggestion.map(it => it.detours) == [0, 30, 61, 30]
  var kept = 0
  for seed in 0..50 {
    plain = Layout(plain_run(seed, Supplies { box: 900, spacing_mm: 35 })).design
    longest = [1, 2, 3].max_by(line => plain.straight.links[line].pieces) else panic("no lines")
    if retiming.soonest(plain.with_detour(longest, 20), 0) is not none { kept += 1 }
  }

  expect kept >= 33
}

// With these waits the towers fall at beats 74, 129 and 96. Without them, line A's is the last.
test "a line that needs room only because of the waits gets it, and keeps it during a drag" {
  bare = three_hands(57, Supplies { spacing_mm: 35 })
  waiting = with_random_waits(bare, 57, 400)
  expect Layout(bare).design.rooms[0] < 55
  expect advise(Layout(waiting).design).suggestion.map(it => it.detours) == [55, 0, 33]
  taken = waiting.with_detours([55, 0, 33])
  (quick, full) = (layout.sketched(taken), Layout(taken))
  for line, detour in [55, 0, 33] {
    expect quick.design.detours[line] == detour
    expect quick.tracks[line].pieces(detour) == full.tracks[line].pieces(detour)
  }
}

test "waits move no domino, unless that's what brings the towers together" {
  set_time_limit(120s)
  var moved = 0, apart = 0
  for seed in 0..200 {
    bare = three_hands(seed, Supplies { box: 9000, spacing_mm: 35 })
    (before, after) = (Layout(bare), Layout(with_random_waits(bare, seed, 400)))
    obstacle = advise(after.design).obstacle
    if obstacle is not none { apart += 1 }
    if after.tracks == before.tracks { continue }
    unmoved = Design(after.design.straight, before.design.rooms, 9, 9000)
    expect obstacle is none and advise(unmoved).obstacle == some(:floor)
    moved += 1
  }

  expect moved >= 5 and 0 < apart <= 20
}
