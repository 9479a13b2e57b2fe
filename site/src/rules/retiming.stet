// Puts the question of whether detours can bring the towers close as one about a timetable. Its
// events are the run's spots, then the fall of the first tower, and then the start, which the hands
// count from.
import ./design { Design }
import ./lengthening { is_no_longer, is_timing, only_delays }
import ./network { Count, Link, Network, Role, departure }
import ./timetable { Cause, Demands, Limit }

part proofs/retiming

// Lengthens some detours so that the towers fall within `spread` beats of each other, as soon as
// they can and whatever that takes from the box. This is none if the floor hasn't the room.
pub fn soonest(start: Design, spread: Count) -> Design? {
  claim if result is some(found) { found.lengthens(start) and found.falls_within(spread) }

  claim if result is none { start.is_stuck_beyond(spread) }

  leeway = Leeway(start)
  wanted = leeway.demands(spread)
  times = wanted.earliest() else {
    prove every choice: Design {
      if choice.lengthens(start) and choice.network() returns run and run.spread() returns apart {
        apart > spread
      }
    } by {
      if choice.network() returns run and run.spread() returns apart and apart <= spread {
        prove leeway.allows(run)
        misses_no_run(wanted, leeway, spread, run)
      }
    }

    return none
  }

  found = kept_to(start, times)
  prove found.falls_within(spread) by {
    if found.network() returns run and run.spread() returns _ and run.beats() returns beats {
      prove leeway.allows(run)
      keeps_the_timetable(wanted, leeway, spread, times, leeway.shortest.beats(), run, beats)
    }
  }

  found
}

// A run with the detours that it has, and with the longest that there's room for. `slowest` says
// when each spot falls with those.
pub data Leeway { shortest: Network, longest: Network, slowest: List<Count?> }

pub fn Leeway.new(start: Design) -> Leeway {
  longest = start.filled().network()
  Leeway { shortest: start.network(), longest, slowest: longest.beats() }
}

// What a timetable has to meet, for some longer detours to give it and bring the towers this close.
pub fn Leeway.demands(self, spread: Count) -> Demands {
  claim are_for(result, self, spread)

  latest: List<Count> = @slowest.map(beat => beat else 0)
  Demands {
    latest: latest + [latest.max() else 0, 0],
    causes: causes_in(@shortest, @slowest) + [[], []],
    limits: limits_in(@longest, @slowest, spread),
  }
}

// A spot is set off by its hand, or along one of its lines, which can't be made any shorter. A push
// that doesn't wait needs no cause.
fn causes_in(shortest: Network, beats: [Count?]) -> List<List<Cause>> {
  require beats.size == shortest.roles.size
  claim result.size == beats.size
  claim every spot, causes in result { are_causes_of(causes, spot, shortest, beats) }

  ways = ways_in(shortest, beats)
  start = beats.size + 1
  List.filled_by(beats.size, spot => match shortest.hand_at(spot) {
    none => ending_at(ways, spot)
    some(0) => []
    some(wait) => ending_at(ways, spot) + [Cause { source: start, beats: wait }]
  })
}

fn ending_at(ways: [Limit], spot: Size) -> List<Cause> {
  require every way in ways { way.beats >= 0 }
  claim every cause in result {
    ways.has(Limit { early: cause.source, late: spot, beats: cause.beats })
  }

  claim every way in ways {
    if way.late == spot { result.has(Cause { source: way.early, beats: way.beats }) }
  }

  ways.filter(way => way.late == spot).map(way => Cause { source: way.early, beats: way.beats })
}

// No front takes longer than the longest detour allows, and each tower falls soon after the first.
fn limits_in(longest: Network, beats: [Count?], spread: Count) -> List<Limit> {
  require beats.size == longest.roles.size
  claim are_limits_of(result, longest, beats, spread)

  var limits = ways_in(longest, beats)
  first_tower = beats.size
  for spot, role in longest.roles {
    if role != :tower or beats[spot] is none { continue }
    limits.push(Limit { early: spot, late: first_tower, beats: 0 })
    limits.push(Limit { early: first_tower, late: spot, beats: spread })
  }

  limits
}

// How long a front takes along each line, in each direction from which one can come.
pub fn ways_in(run: Network, beats: [Count?]) -> List<Limit> {
  require beats.size == run.roles.size
  claim has_every_way(result, run, beats)
  claim every way in result { is_way(way, run, beats) }

  var ways = List<Limit>()
  for link in run.links {
    if departure(run.roles, beats, link.from) is not none {
      ways.push(Limit { early: link.from, late: link.to, beats: link.pieces + 1 })
    }

    if departure(run.roles, beats, link.to) is not none {
      ways.push(Limit { early: link.to, late: link.from, beats: link.pieces + 1 })
    }
  }

  ways
}

// Lengthens each line just enough that no front gets to its far end ahead of the timetable.
pub fn kept_to(start: Design, times: [Count]) -> Design {
  require times.size >= start.straight.roles.size
  claim result.lengthens(start)
  claim every line, link in start.network().links {
    result.detours[line] == min(
      start.detours[line] + lag_on(link, start.straight.roles, start.network().beats(), times),
      start.rooms[line],
    )
  }

  run = start.network()
  beats = run.beats()
  var design = start
  for line, link in run.links {
    invariant every i, each in run.links {
      design.detours[i]
        == if i < line {
          min(start.detours[i] + lag_on(each, run.roles, beats, times), start.rooms[i])
        } else {
          start.detours[i]
        }
    }

    lag = times[link.to] - times[link.from]
    earlier = if lag > 0 { link.from } else { link.to }
    if departure(run.roles, beats, earlier) is none { continue }
    design.set_detour(line, start.detours[line] + max(lag.abs() - link.pieces - 1, 0))
  }

  design
}
