type Event = Int where 0 <= it <= 2
type Beat = Int where 0 <= it <= 4
type Lead = Int where -2 <= it <= 3

pub data SmallLimit { early: Event, late: Event, beats: Lead }
pub data SmallCause { event: Event, source: Event, beats: Beat }

fn small_demands(latest: [Beat; 3], causes: [SmallCause], limits: [SmallLimit]) -> Demands {
  Demands {
    latest: latest.map(beat => Count(beat)),
    causes: List.filled_by(
      3,
      event => causes
        .filter(cause => cause.event == event)
        .map(cause => Cause { source: cause.source, beats: cause.beats }),
    ),
    limits: limits.map(it => Limit { early: it.early, late: it.late, beats: it.beats }),
  }
}

// Every timetable that meets the demands, from the earliest on.
fn by_trying_all(demands: Demands) -> List<List<Count>> {
  all: List<List<Count>> = List.filled_by(125, i => [Count(i / 25), i / 5 % 5, i % 5])
  all.filter(times => {
    for event, causes in demands.causes {
      in_time = causes.count(cause => times[cause.source] + cause.beats <= times[event])
      if times[event] > demands.latest[event] or (causes.size > 0 and in_time == 0) { return false }
    }

    demands.limits.all(limit => times[limit.late] - times[limit.early] <= limit.beats)
  })
}

test "an event waits for its first cause, and drags along those that it can't leave behind" {
  demands = Demands {
    latest: [0, 9, 9],
    causes: [[], [Cause { source: 0, beats: 8 }, Cause { source: 0, beats: 6 }], []],
    limits: [Limit { early: 2, late: 1, beats: 2 }],
  }

  expect demands.earliest() == [0, 6, 4]
  expect Demands { ..demands, latest: [0, 9, 3] }.earliest() is none
}

test "the earliest timetable is the first of all those that there are" (
  latest: [Beat; 3],
  causes: [SmallCause; 2],
  limits: [SmallLimit; 2],
) {
  demands = small_demands(latest, causes, limits)
  expect demands.earliest() == by_trying_all(demands).first()
}
