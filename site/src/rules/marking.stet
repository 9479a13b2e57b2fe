// Proofs that a line is marked as never falling just when no front could get to it.
import ./design { Design }
import ./network { Network }
import ./plan { Plan }
import ./report
import ./sweep { sweeps }

// A line that's cut off is named in the warning, and marked in the list and on the timeline.
pub proof fn is_reported_if_cut_off(drawn: Plan, design: Design, is_dark: [Bool], line: Size) {
  require line < drawn.lines.size and drawn.lines.size == design.detours.size
  require is_cut_off(design.network(), is_dark)
  require is_dark[design.straight.links[line].from] and is_dark[design.straight.links[line].to]
  claim if report.lines(drawn, design) returns reports {
    report.strays(reports).has(drawn.lines[line].number)
      and every listed in reports { listed.index != line or listed.outcome is :never_falls }
  }

  is_marked_if_cut_off(design.network(), is_dark, line)
}

// A line that a front could get to isn't marked, so it's never why a number is in the warning.
pub proof fn is_never_wrongly_reported(drawn: Plan, design: Design, route: [Size], line: Size) {
  require line < drawn.lines.size and drawn.lines.size == design.detours.size
  require is_route(design.network(), route)
  require route.last() == design.straight.links[line].from
    or route.last() == design.straight.links[line].to
  claim if report.lines(drawn, design) returns reports {
    every listed in reports { listed.index != line or listed.outcome is not :never_falls }
  }

  is_never_wrongly_marked(design.network(), route, line)
}

// A line is marked if it's cut off. `is_dark` picks out any spots that a front can't pass through:
// towers, and joints whose only neighbors are dark too.
pub proof fn is_marked_if_cut_off(run: Network, is_dark: [Bool], line: Size) {
  require is_cut_off(run, is_dark) and line < run.links.size
  require is_dark[run.links[line].from] and is_dark[run.links[line].to]
  claim not sweeps(run)[line].is_toppled()

  if run.beats()[run.links[line].from] is some(beat) { stays_dark(run, is_dark, beat) }
  if run.beats()[run.links[line].to] is some(beat) { stays_dark(run, is_dark, beat) }
}

spec fn is_cut_off(run: Network, is_dark: [Bool]) -> Bool {
  is_dark.size == run.roles.size
    and every spot in 0..is_dark.size {
      if is_dark[spot] { run.roles[spot] != :push }
    }
    and every link in run.links {
      (if is_dark[link.from] and run.roles[link.from] == :joint { is_dark[link.to] })
        and (if is_dark[link.to] and run.roles[link.to] == :joint { is_dark[link.from] })
    }
}

// No dark joint has fallen by a given beat, since another would have had to fall before it.
proof fn stays_dark(run: Network, is_dark: [Bool], beat: Int) {
  require is_cut_off(run, is_dark) and beat >= -1
  claim every spot in 0..is_dark.size {
    if is_dark[spot] and run.roles[spot] == :joint and run.beats()[spot] is some(fell) {
      fell > beat
    }
  }

  if beat >= 0 { stays_dark(run, is_dark, beat - 1) }
}

// No front could get to a line that's marked as never toppled. A `route` lists the spots that a
// front would pass, starting with a push.
pub proof fn is_never_wrongly_marked(run: Network, route: [Size], line: Size) {
  require is_route(run, route) and line < run.links.size
  require route.last() == run.links[line].from or route.last() == run.links[line].to
  claim sweeps(run)[line].is_toppled()

  falls_to_the_end(run, route)
}

spec fn is_route(run: Network, route: [Size]) -> Bool {
  route.size > 0
    and every spot in route { spot < run.roles.size and run.roles[spot] != :tower }
    and run.roles[route[0]] == :push
    and every i in 1..route.size {
      any link in run.links {
        (link.from == route[i - 1] and link.to == route[i])
          or (link.to == route[i - 1] and link.from == route[i])
      }
    }
}

proof fn falls_to_the_end(run: Network, route: [Size]) {
  require is_route(run, route)
  claim run.beats()[route[route.size - 1]] is not none

  if route.size > 1 { falls_to_the_end(run, route[..route.size - 1]) }
}
