// Proofs that a run's demands can be met just when some detours would bring its towers close. A
// list of `beats` here only serves to say which spots fall, which no detour changes.
part of retiming

spec fn falls(beats: [Count?], spot: Int) -> Bool {
  0 <= spot < beats.size and beats[spot] is not none
}

spec fn sets_off(roles: [Role], beats: [Count?], spot: Size) -> Bool {
  falls(beats, spot) and spot < roles.size and roles[spot] != :tower
}

spec fn is_finale(roles: [Role], beats: [Count?], spot: Int) -> Bool {
  falls(beats, spot) and spot < roles.size and roles[spot] == :tower
}

// Whether a front can come along some link from `way.early` to `way.late`, and takes `way.beats`.
spec fn is_way(way: Limit, run: Network, beats: [Count?]) -> Bool {
  sets_off(run.roles, beats, way.early) and any link in run.links {
    way.beats == link.pieces + 1
      and ((way.early == link.from and way.late == link.to)
        or (way.early == link.to and way.late == link.from))
  }
}

spec fn has_way(ways: [Limit], early: Size, late: Size, beats: Int) -> Bool {
  any way in ways {
    way.early == early and way.late == late and way.beats == beats
  }
}

spec fn has_every_way(ways: [Limit], run: Network, beats: [Count?]) -> Bool {
  every link in run.links {
    (if sets_off(run.roles, beats, link.from) {
      has_way(ways, link.from, link.to, link.pieces + 1)
    })
      and (if sets_off(run.roles, beats, link.to) {
        has_way(ways, link.to, link.from, link.pieces + 1)
      })
  }
}

spec fn has_cause(causes: [Cause], source: Int, beats: Int) -> Bool {
  any cause in causes { cause.source == source and cause.beats == beats }
}

spec fn are_causes_of(causes: [Cause], spot: Size, run: Network, beats: [Count?]) -> Bool {
  if spot >= run.roles.size { return causes.is_empty() }
  (is_push, wait, start) = (run.roles[spot] == :push, run.waits[spot], beats.size + 1)
  if is_push and wait == 0 { return causes.is_empty() }
  (every cause in causes {
    is_way(Limit { early: cause.source, late: spot, beats: cause.beats }, run, beats)
      or (is_push and cause.source == start and cause.beats == wait)
  })
    and (if is_push { has_cause(causes, start, wait) })
    and every link in run.links {
      (if link.to == spot and sets_off(run.roles, beats, link.from) {
        has_cause(causes, link.from, link.pieces + 1)
      })
        and (if link.from == spot and sets_off(run.roles, beats, link.to) {
          has_cause(causes, link.to, link.pieces + 1)
        })
    }
}

spec fn are_limits_of(limits: [Limit], run: Network, beats: [Count?], spread: Count) -> Bool {
  first = beats.size
  has_every_way(limits, run, beats)
    and (every spot in 0..first {
      if is_finale(run.roles, beats, spot) {
        has_way(limits, spot, first, 0) and has_way(limits, first, spot, spread)
      }
    })
    and every limit in limits {
      is_way(limit, run, beats)
        or (is_finale(run.roles, beats, limit.early) and limit.late == first and limit.beats == 0)
        or (is_finale(run.roles, beats, limit.late)
          and limit.early == first
          and limit.beats == spread)
    }
}

spec fn are_for(wanted: Demands, leeway: Leeway, spread: Count) -> Bool {
  first = leeway.slowest.size
  wanted.latest.size == first + 2
    and wanted.causes[first].is_empty()
    and wanted.causes[first + 1].is_empty()
    and wanted.latest[first + 1] == 0
    and are_limits_of(wanted.limits, leeway.longest, leeway.slowest, spread)
    and every spot in 0..first {
      wanted.latest[spot] == (leeway.slowest[spot] else 0)
        and wanted.latest[spot] <= wanted.latest[first]
        and are_causes_of(wanted.causes[spot], spot, leeway.shortest, leeway.slowest)
    }
}

spec fn Leeway.allows(self, run: Network) -> Bool {
  is_timing(@longest, @slowest) and is_no_longer(@shortest, run) and is_no_longer(run, @longest)
}

// How many beats early a front along this link would be, by the timetable.
spec fn lag_on(link: Link, roles: [Role], beats: [Count?], times: [Count]) -> Int {
  if link.from >= times.size or link.to >= times.size { return 0 }
  forward = if sets_off(roles, beats, link.from) { times[link.to] - times[link.from] } else { 0 }
  backward = if sets_off(roles, beats, link.to) { times[link.from] - times[link.to] } else { 0 }
  max(max(forward, backward) - link.pieces - 1, 0)
}

spec fn are_close(roles: [Role], beats: [Count?], first: Count, spread: Count) -> Bool {
  every spot in 0..beats.size {
    if is_finale(roles, beats, spot) { first <= (beats[spot] else 0) <= first + spread }
  }
}

// If some run brings the towers close enough, then there's a timetable.
proof fn misses_no_run(wanted: Demands, leeway: Leeway, spread: Count, run: Network) {
  require are_for(wanted, leeway, spread) and leeway.allows(run) and run.spread() <= spread
  require run.beats() returns _ and run.finales() returns _
  claim any times: List<Count> { wanted.are_met_by(times) }

  first: Count = run.finales().min() else 0
  has_a_timetable(wanted, leeway, spread, run, run.beats(), first)
}

// The timetable is the run's own beats, then that of its first tower, and then the start.
proof fn has_a_timetable(
  wanted: Demands,
  leeway: Leeway,
  spread: Count,
  run: Network,
  beats: [Count?],
  first: Count,
) {
  require are_for(wanted, leeway, spread) and leeway.allows(run) and is_timing(run, beats)
  require are_close(run.roles, beats, first, spread) and (first == 0 or beats.has(some(first)))
  claim any times: List<Count> { wanted.are_met_by(times) }

  only_delays(run, beats, leeway.longest, leeway.slowest)
  times: List<Count> = beats.map(beat => Count(beat else 0)) + [first, 0]
  prove every spot in 0..beats.size { times[spot] == (beats[spot] else 0) }
  prove every event in 0..times.size { timetable.is_caused(wanted.causes[event], times, event) }

  // This is the timetable that the claim asks for.
  prove wanted.are_met_by(times)
}

// A run whose lines were lengthened for a timetable keeps to it, and so brings the towers close.
proof fn keeps_the_timetable(
  wanted: Demands,
  leeway: Leeway,
  spread: Count,
  times: [Count],
  quickest: [Count?],
  run: Network,
  beats: [Count?],
) {
  require are_for(wanted, leeway, spread) and wanted.are_met_by(times) and leeway.allows(run)
  require is_timing(leeway.shortest, quickest) and is_timing(run, beats)
  require every line, link in leeway.shortest.links {
    run.links[line].pieces == min(
      link.pieces + lag_on(link, run.roles, quickest, times),
      leeway.longest.links[line].pieces,
    )
  }

  claim are_close(run.roles, beats, times[beats.size], spread)

  Leeway { shortest, longest, slowest } = leeway
  only_delays(shortest, quickest, longest, slowest)
  planned: List<Count?> = range_list(0, beats.size)
    .map(spot => if slowest[spot] is none { none } else { some(times[spot]) })

  // No front gets to a spot ahead of the plan, and the one from its cause gets there on time.
  prove every link in run.links { network.is_settled(run.roles, planned, link) }
  prove every spot in 0..beats.size {
    every cause in wanted.causes[spot] {
      if times[cause.source] + cause.beats <= times[spot] {
        network.has_cause(run, planned, spot)
          or (run.roles[spot] == :push and times[spot] == run.waits[spot])
      }
    }
  }

  // A run has only one timing.
  only_delays(run, planned, run, beats)
  only_delays(run, beats, run, planned)
}
