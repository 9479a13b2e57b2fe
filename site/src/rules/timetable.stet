// Finds a timetable, which is a beat for each of some events, that meets a set of demands.
import ./network { Count }

// The event `late` comes at most so many beats after the event `early`.
pub data Limit { early: Size, late: Size, beats: Int }

// Something that could set an event off, no sooner than so many beats after the event `source`.
pub data Cause { source: Size, beats: Count }

// Each event has a latest beat, and a list of causes. Unless that's empty, one of them has to come
// in time for it.
pub data Demands { latest: List<Count>, causes: List<List<Cause>>, limits: List<Limit> }
  where causes.size == latest.size
    and causes.all(some_causes => some_causes.all(cause => cause.source < latest.size))
    and limits.all(limit => limit.early < latest.size and limit.late < latest.size)

pub spec fn Demands.are_met_by(self, times: [Count]) -> Bool {
  times.size == @latest.size
    and (every limit in @limits { limit.is_kept_by(times) })
    and every event in 0..times.size {
      times[event] <= @latest[event] and is_caused(@causes[event], times, event)
    }
}

pub spec fn Limit.is_kept_by(self, times: [Count]) -> Bool {
  @early < times.size and @late < times.size and times[@late] <= times[@early] + @beats
}

pub spec fn is_caused(causes: [Cause], times: [Count], event: Int) -> Bool {
  causes.is_empty() or any cause in causes {
    cause.source < times.size
      and 0 <= event < times.size
      and times[cause.source] + cause.beats <= times[event]
  }
}

// Whether no timetable that meets the demands has any event sooner than this.
spec fn Demands.force(self, times: [Count]) -> Bool {
  every other: List<Count> {
    if @are_met_by(other) {
      times.size == other.size and every event in 0..times.size { times[event] <= other[event] }
    }
  }
}

// The timetable in which everything is as early as it can be, or none if there's no timetable.
// Events begin at beat 0, and each is put off only as far as some demand forces it to be.
pub fn Demands.earliest(self) -> List<Count>? {
  claim if result is some(times) {
    @are_met_by(times)
  } else {
    every times: List<Count> { not @are_met_by(times) }
  }

  claim terminates

  var times: List<Count> = List.filled(@latest.size, 0)
  loop {
    // Nothing has been put off needlessly, so an event that passes its latest beat has to.
    invariant times.size == @latest.size and @force(times)
    invariant every event in 0..times.size { times[event] <= @latest[event] }
    decreases @latest.sum() - times.sum()

    spec before = times
    var has_changed = false
    for at, limit in @limits {
      invariant every event in 0..times.size { times[event] <= @latest[event] }
      invariant if has_changed {
        times.sum() > before.sum()
      } else {
        times == before and every done in @limits[..at] { done.is_kept_by(times) }
      }

      needed = times[limit.late] - limit.beats
      if needed <= times[limit.early] { continue }
      if needed > @latest[limit.early] { return none }
      (times[limit.early], has_changed) = (needed, true)
    }

    for event, causes in @causes {
      invariant times.size == @latest.size and @force(times)
      invariant if has_changed {
        times.sum() > before.sum()
      } else {
        times == before and every done in 0..event { is_caused(@causes[done], times, done) }
      }

      invariant has_changed or every limit in @limits { limit.is_kept_by(times) }

      needed = first_arrival(causes, times) else continue
      if needed <= times[event] { continue }
      if needed > @latest[event] { return none }
      (times[event], has_changed) = (needed, true)
    }

    if not has_changed { return times }
  }
}

fn first_arrival(causes: [Cause], times: [Count]) -> Count? {
  require every cause in causes { cause.source < times.size }
  claim (result is none) == causes.is_empty()
  claim if result is some(first) {
    (every cause in causes { first <= times[cause.source] + cause.beats })
      and any cause in causes { first == times[cause.source] + cause.beats }
  }

  var first: Count? = none
  for cause in causes {
    arrival = times[cause.source] + cause.beats
    first = min(first else arrival, arrival)
  }

  first
}
