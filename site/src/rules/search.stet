// Searches for the detours that bring the towers close with the fewest dominoes. Where lines meet
// again, that means choosing which of them gets to each meeting point first.
import ./design { Design }
import ./network { Count, Network }
import ./retiming { Leeway, kept_to }
import ./thrift
import ./timetable { Demands, Limit }

// The choices can multiply, and each takes longer in a larger run. So that the page stays quick,
// the search tries 2,000 of them for a run of 10 lines, and 125 for a run of 40.
const usual_effort = 200_000

// If the search was cut short, there may be a design with fewer dominoes.
pub data Found { design: Design, is_cut_short: Bool }

// This is none if the floor hasn't the room to bring the towers within `spread` beats. The result
// may need more than the box holds. A search that runs out of effort gives the best that it has.
pub fn cheapest(start: Design, spread: Count, effort: Count = usual_effort) -> Found? {
  claim if result is some(found) {
    found.design.lengthens(start) and found.design.falls_within(spread)
  }

  claim if result is none { start.is_stuck_beyond(spread) }

  var best = try retiming.soonest(start, spread)
  leeway = Leeway(start)
  ways = retiming.ways_in(leeway.shortest, leeway.slowest)
  var open: List<Demands> = [leeway.demands(spread)]
  for _ in 0..effort / max(start.rooms.size, 1).pow(2) {
    invariant best.lengthens(start) and best.falls_within(spread)

    demands = open.pop() else break
    earliest = demands.earliest() else continue

    // This lets a spot that has a choice of causes fall before any of them, so no real timetable
    // is cheaper.
    times = thrift.least_overrun(earliest, demands.latest, firm_limits(demands), ways)
    attempt = kept_to(start, times)
    if attempt.detours.sum() >= best.detours.sum() { continue }
    if attempt.network().spread() <= spread {
      best = attempt
    } else {
      open.append(split(demands, times, last_tower(attempt.network())))
    }
  }

  Found { design: best, is_cut_short: not open.is_empty() }
}

// A spot that has only one cause has to wait for it.
pub fn firm_limits(demands: Demands) -> List<Limit> {
  var limits = demands.limits
  for spot, causes in demands.causes {
    if causes is [only] {
      limits.push(Limit { early: spot, late: only.source, beats: -only.beats })
    }
  }

  limits
}

fn last_tower(run: Network) -> Size {
  beats = run.beats()
  towers =
    List.filled_by(run.roles.size, spot => Size(spot)).filter(spot => run.roles[spot] == :tower)
  towers.max_by(spot => beats[spot] else 0) else panic("there are no towers")
}

// Goes back from a tower that falls late to the spot where the front first misses the timetable,
// and gives the demands for each cause that spot could have. The likeliest comes last.
fn split(demands: Demands, times: [Count], tower: Size) -> List<Demands> {
  var spot = tower
  while demands.causes[spot].first_where(it => times[it.source] + it.beats <= times[spot])
      is some(cause) {
    spot = cause.source
  }

  demands.causes[spot].sorted_by(it => -(times[it.source] + it.beats)).map(cause => {
    var chosen = demands
    chosen.causes[spot] = [cause]
    chosen
  })
}
