// Finds the timetable that overruns some soft limits by the fewest beats in all, while it keeps
// every firm one. This is the dual of a cheapest flow, and is solved by shortest paths.
import ./network { Count }
import ./timetable { Limit }

// A limit that the timetable keeps for now. One that isn't firm can be traded for its reverse.
data Bond { limit: Limit, is_firm: Bool }

// `start` has to keep the firm limits. No event comes sooner than it does there, or later than it
// does in `latest`.
pub fn least_overrun(start: [Count], latest: [Count], firm: [Limit], soft: [Limit]) -> List<Count> {
  var bonds = firm.map(limit => Bond { limit, is_firm: true })

  // All the events can be put off together, so they're timed from one more that stands for beat 0.
  zero = start.size
  for event, beat in start {
    bonds.push(Bond { limit: Limit { early: event, late: zero, beats: -beat }, is_firm: true })
    bonds.push(Bond {
      limit: Limit { early: zero, late: event, beats: latest[event] },
      is_firm: true,
    })
  }

  var times: List<Int> =
    List.filled_by(zero + 1, event => if event < zero { start[event] } else { 0 })
  for limit in soft { add(edit times, edit bonds, limit) }

  times[..zero].map(beat => Count(beat - times[zero]))
}

// Puts off a soft limit's early event until the limit is kept, or its late event would be dragged
// along too. In that case the overrun stays, and the bonds that were in the way are turned round,
// so that a later limit can undo this choice if it gains by that.
fn add(edit times: List<Int>, edit bonds: List<Bond>, limit: Limit) {
  overrun = -slack(limit, times)
  if overrun <= 0 { return bonds.push(Bond { limit, is_firm: false }) }
  pulls = pulls_from(limit.early, overrun, times, bonds)
  shift = pulls[limit.late].after
  for event, pull in pulls { times[event] += max(shift - pull.after, 0) }

  var event = limit.late
  while pulls[event].by is some(at) {
    turned = Bond { limit: reversed(bonds[at].limit), is_firm: false }
    event = turned.limit.early
    if bonds[at].is_firm { bonds.push(turned) } else { bonds[at] = turned }
  }

  bonds.push(Bond { limit: if shift < overrun { reversed(limit) } else { limit }, is_firm: false })
}

// An event has to follow `after` another has been put off so far, and is dragged `by` this bond.
data Pull { after: Int, by: Size? }

fn pulls_from(moved: Size, most: Int, times: [Int], bonds: [Bond]) -> List<Pull> {
  var pulls = List.filled(times.size, Pull { after: most, by: none })
  pulls[moved].after = 0
  var has_changed = true
  while has_changed {
    has_changed = false
    for at, bond in bonds {
      after = pulls[bond.limit.late].after + slack(bond.limit, times)
      if after < pulls[bond.limit.early].after {
        (pulls[bond.limit.early], has_changed) = (Pull { after, by: at }, true)
      }
    }
  }

  pulls
}

fn slack(limit: Limit, times: [Int]) -> Int { times[limit.early] + limit.beats - times[limit.late] }

fn reversed(limit: Limit) -> Limit {
  Limit { early: limit.late, late: limit.early, beats: -limit.beats }
}
