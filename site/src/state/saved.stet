// The plan as it's saved on the device, and what's worked out from it. Nothing here follows a drag.
// shown.stet has what does.
import storage
import ../rules/advice { advise }
import ../rules/examples { Example }
import ../rules/layout
import ../rules/plan { Plan }
import ../rules/report
import ../rules/shortage { Shortage }
import ../rules/supplies { Supplies }
import ./gesture
import ./history
import ./playhead

live slot =
  storage.slot("plan", Example.three_towers.plan(Supplies {}), on.outside_change: start_afresh())

pub live plan = @slot.value
pub live supplies = @plan.supplies

// The example is standing in for a saved plan. A change ends that, even one that can't be saved.
pub live is_unreadable = @slot.is_unreadable and @slot.found is none

// The plan without its detours. Sharing out the floor is slow, and is done again only if this
// changes.
pub live bare = @plan.straightened()
pub live bare_layout = layout.measured(@bare)

pub live laid = @bare_layout.with_detours_of(@plan)
pub live lines = report.lines(@plan, @laid.design)
pub live overtaken = report.overtaken(@laid.design.network())
pub live advice = advise(@laid.design)

// The lines that are short of room, in the order of their names, if the floor is in the way.
pub live shortages: List<Shortage> = if @advice.obstacle is some(:floor) {
  more = shortage.of(@bare_layout.design)
  @lines
    .map(line => Shortage { number: line.number, pieces: more[line.index] })
    .filter(it => it.pieces > 0)
} else {
  []
}

// The plan with another detour on one line, or with as much of it as there's room for.
pub fn with_detour(line: Size, pieces: Int) -> Plan {
  @plan.with_detours(@laid.design.with_detour(line, pieces).detours)
}

// This leaves no step to undo, so a change goes through `edits.commit`.
pub fn save(changed: Plan) {
  gesture.cancel()
  playhead.rewind()
  @slot.set(changed)
}

// Another tab has changed the plan, and undoing a step from before that would erase its work.
fn start_afresh() {
  gesture.cancel()
  playhead.rewind()
  history.clear()
}
