import ./advice { advise }
import ./layout { Layout }
import ./sketches { fork_to }
import ./supplies { Supplies }

test "the lines that need room get it, however far they have to go" {
  (spacing_mm, wanted) = each((25, [0, 46, 0, 19]), (35, [0, 33, 0, 14]))
  drawn = fork_to([(1000, 300), (2250, 600), (1700, 1000)], Supplies { spacing_mm })
  advice = advise(Layout(drawn).design)
  expect advice.obstacle is none and advice.suggestion.map(it => it.detours) == wanted
}

test "the box has no say in how the floor is shared" {
  towers = [(1000, 300), (2250, 600), (1700, 1000)]
  expect Layout(fork_to(towers, Supplies { box: 220 })).tracks
    == Layout(fork_to(towers, Supplies { box: 900, tower_pieces: 50 })).tracks
}
