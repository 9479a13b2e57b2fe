type Event = Int where 0 <= it <= 3
type Beat = Int where 0 <= it <= 4
data SmallLimit { early: Event, late: Event, beats: Beat }

fn limit(early: Size, late: Size, beats: Int) -> Limit { Limit { early, late, beats } }

fn total_overrun(limits: [Limit], times: [Count]) -> Int {
  limits.sum(it => max(times[it.late] - times[it.early] - it.beats, 0))
}

test "one overrun is taken on where it saves two" {
  soft = [limit(0, 1, 2), limit(1, 2, 1), limit(1, 3, 1)]
  expect least_overrun([0, 2, 9, 9], [0, 9, 9, 9], [], soft) == [0, 8, 9, 9]
  expect least_overrun([0, 2, 9, 9], [0, 9, 9, 9], [limit(0, 1, 5)], soft) == [0, 5, 9, 9]
}

test "no timetable that keeps the firm limits overruns the soft ones less" (
  beats: [Beat; 4],
  leeway: [Beat; 4],
  loose: [SmallLimit; 3],
  wishes: [SmallLimit; 9],
) {
  start = beats.map(beat => Count(beat * 2))
  latest = List.filled_by(4, i => Count(start[i] + leeway[i]))
  firm = loose.map(it => limit(it.early, it.late, start[it.late] - start[it.early] + it.beats))
  soft = wishes.map(it => limit(it.early, it.late, it.beats - 2))
  allowed = List
    .filled_by(
      625,
      i => List.filled_by(4, event => Count(start[event] + i / Int(5).pow(event) % 5)),
    )
    .filter(
      times => total_overrun(firm, times) == 0 and [0, 1, 2, 3].all(i => times[i] <= latest[i])
    )

  found = least_overrun(start, latest, firm, soft)
  expect allowed.has(found)
  expect total_overrun(soft, found) == allowed.map(times => total_overrun(soft, times)).min()
}
