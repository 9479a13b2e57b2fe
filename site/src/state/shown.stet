// The plan as it's shown, and what's worked out from it. While something is being dragged, all of
// this is what letting go would do. saved.stet has what stays as it was meanwhile.
import ../rules/crossings
import ../rules/layout
import ../rules/network { Count }
import ../rules/obstructions
import ../rules/report { LineReport }
import ../rules/squeezes
import ../rules/sweep
import ../rules/verdict
import ./gesture
import ./saved

pub live plan = gesture.draft else saved.plan
live is_redrawing = gesture.draft is some(draft) and draft.straightened() != saved.bare

pub live laid = if @is_redrawing {
  layout.sketched(@plan)
} else {
  saved.bare_layout.with_detours_of(@plan)
}

pub live design = @laid.design
pub live run = @design.network()
pub live beats = @run.beats()
pub live sweeps = sweep.sweeps(@run)
pub live lines = report.lines(@plan, @design)
pub live towers = report.towers(@plan, @beats)
pub live overtaken = report.overtaken(@run)

pub live crossed = crossings.of(@plan)
pub live squeezed = squeezes.of(@plan, @laid.gap, @crossed)
pub live obstructed = obstructions.of(@plan, @laid)

pub live finale = verdict.of(@run)
pub live is_together = @finale is :together(_)

// The most that a line's detour can be. While the floor is being redrawn, that's as it was last
// measured.
pub fn room_on(line: LineReport) -> Count {
  if not @is_redrawing { return line.room }
  max(saved.lines.first_where(it => it.number == line.number)?.room else 0, line.detour)
}

// The detour that's suggested for a line, if that's a longer one and nothing is being dragged.
pub fn proposed_detour(line: Size) -> Count? {
  if gesture.draft is not none { return none }
  pieces = try (try saved.advice.suggestion).detours.get(line)
  if pieces > saved.laid.design.detours[line] { pieces } else { none }
}
