// Puts the question of whether detours can bring the towers close as one about a timetable. Its
// events are the run's spots, and then one more, which is the fall of the first tower.
import ./design { Design }
import ./network { Count, Link, Network, departure }
import ./timetable { Cause, Demands, Limit }

// Lengthens some detours so that the towers fall within `spread` beats of each other, as soon as
// they can and whatever that takes from the box. This is none if the floor hasn't the room.
pub fn soonest(start: Design, spread: Count) -> Design? {
  kept_to(start, try demands(start, spread).earliest())
}

// What a timetable has to meet, for some longer detours to give it and bring the towers this close.
pub fn demands(start: Design, spread: Count) -> Demands {
  (shortest, longest) = (start.network(), start.filled().network())
  slowest = longest.beats()
  latest: List<Count> = slowest.map(beat => beat else 0)
  ways = ways_in(shortest)
  causes = List.filled_by(latest.size, spot => {
    if shortest.roles[spot] == :push { return [] }
    ways.filter(way => way.late == spot).map(way => Cause { source: way.early, beats: way.beats })
  })

  var limits = ways_in(longest)
  first_tower = latest.size
  for spot, role in longest.roles {
    if role != :tower or slowest[spot] is none { continue }
    limits.push(Limit { early: spot, late: first_tower, beats: 0 })
    limits.push(Limit { early: first_tower, late: spot, beats: spread })
  }

  Demands { latest: latest + [latest.max() else 0], causes: causes + [[]], limits }
}

// How long a front takes along each line, in each direction from which one can come.
pub fn ways_in(run: Network) -> List<Limit> {
  beats = run.beats()
  var ways = List<Limit>()
  for link in run.links {
    if departure(run.roles, beats, link.from) is not none {
      ways.push(Limit { early: link.from, late: link.to, beats: link.pieces + 1 })
    }

    if departure(run.roles, beats, link.to) is not none {
      ways.push(Limit { early: link.to, late: link.from, beats: link.pieces + 1 })
    }
  }

  ways
}

// Lengthens each line just enough that no front gets to its far end ahead of the timetable.
pub fn kept_to(start: Design, times: [Count]) -> Design {
  run = start.network()
  beats = run.beats()
  var design = start
  for line, link in run.links {
    lag = times[link.to] - times[link.from]
    earlier = if lag > 0 { link.from } else { link.to }
    if departure(run.roles, beats, earlier) is none { continue }
    design.set_detour(line, start.detours[line] + max(lag.abs() - link.pieces - 1, 0))
  }

  design
}
