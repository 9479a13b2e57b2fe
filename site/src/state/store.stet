// The plan, and all that follows from it. Each change is saved, and can be undone.
import storage
import extra/undo
import widgets/toasts
import ../rules/advice
import ../rules/crossings
import ../rules/examples { Example }
import ../rules/layout
import ../rules/network { Count }
import ../rules/obstructions
import ../rules/plan { Plan }
import ../rules/report { LineReport }
import ../rules/shortage { Shortage }
import ../rules/squeezes
import ../rules/supplies { Supplies, Wait }
import ../rules/sweep
import ../rules/verdict
import ../rules/words
import ./gesture
import ./playhead

live slot =
  storage.slot("plan", Example.three_towers.plan(Supplies {}), on.outside_change: start_afresh())

// The last run of one's own that "Start over" replaced.
live aside = storage.slot("last_run", Plan(Supplies {}), shows_notice: false)

// Starting over replaces the kept run too, so Undo has to put back both.
data Version { plan: Plan, kept: Plan? }

var history = undo.History<Version>.new(max_steps: 200)
var selected_number: Count? = none

// The example is standing in for a saved plan. A change ends that, even one that can't be saved.
pub live is_unreadable = @slot.is_unreadable and @slot.found is none

pub live kept = @aside.found
pub live saved = @slot.value

// Sharing out the floor is slow, and isn't done again for a change to the detours.
live bare = @saved.straightened()
live bare_layout = layout.measured(@bare)

pub live saved_layout = @bare_layout.with_detours_of(@saved)
pub live saved_beats = @saved_layout.design.network().beats()
pub live saved_lines = report.lines(@saved, @saved_layout.design)
pub live advised = advice.advise(@saved_layout.design)

// The lines that are short of room, in the order of their names, if the floor is in the way.
pub live shortages: List<Shortage> = if @advised.obstacle is some(:floor) {
  more = shortage.of(@bare_layout.design)
  @saved_lines
    .map(line => Shortage { number: line.number, pieces: more[line.index] })
    .filter(it => it.pieces > 0)
} else {
  []
}

// While something is being dragged, the page shows what letting go would do.
pub live shown = gesture.draft else @saved
live is_redrawing = gesture.draft is some(draft) and draft.straightened() != @bare

pub live laid = if @is_redrawing {
  layout.sketched(@shown)
} else {
  @bare_layout.with_detours_of(@shown)
}

pub live supplies = @saved.supplies
pub live design = @laid.design
pub live run = @design.network()
pub live beats = @run.beats()
pub live sweeps = sweep.sweeps(@run)
pub live lines = report.lines(@shown, @design)
pub live towers = report.towers(@shown, @beats)

pub live crossed = crossings.of(@shown)
pub live squeezed = squeezes.of(@shown, @laid.gap, @crossed)
pub live obstructed = obstructions.of(@shown, @laid)

pub live finale = verdict.of(@run)
pub live is_together = @finale is :together(_)

pub live selected = @lines.first_where(line => line.number == @selected_number)

pub live can_undo = @history.can_undo()
pub live can_redo = @history.can_redo()

pub fn select(number: Count?) { @selected_number = number }

// Makes a changed plan the saved one, as one step to undo. A change can take away a line's room.
// Its detour is then shortened for good, so that it doesn't spring back at some later change.
pub fn commit(changed: Plan) {
  claim before show(plan) { plan == layout.fitted(changed) }

  gesture.cancel()
  if changed == @saved { return }
  fitted = if changed.straightened() == @bare {
    changed.with_detours(@bare_layout.with_detours_of(changed).design.detours)
  } else {
    layout.fitted(changed)
  }

  tell_of_shortening(changed, fitted)
  @history.record(version())
  show(fitted)
}

fn tell_of_shortening(wanted: Plan, fitted: Plan) {
  var names = List<Text>()
  for i, line in wanted.lines {
    if fitted.lines[i].detour < line.detour { names.push(words.line_name(line.number)) }
  }

  if names.is_empty() { return }
  toasts.show("There's less room now, so the detour was shortened on {words.listed(names)}.")
}

pub fn resupply(entered: Supplies) {
  var plan = copy @saved
  plan.supplies = entered
  commit(plan)
}

pub fn set_wait(push: Size, wait: Wait) {
  var plan = copy @saved
  plan.set_wait(push, wait)
  commit(plan)
}

// The box and the trial are still the same, so they're kept.
pub fn start_over(example: Example) { replace_run(example.plan(@supplies)) }

pub fn bring_back() {
  var plan = copy @kept else return
  plan.supplies = @supplies
  replace_run(plan)
}

fn replace_run(plan: Plan) {
  // A run of one's own is never replaced without being put aside, and nothing else takes its place.
  claim if examples.is_own(old @saved) { put_aside called } else { put_aside never called }
  claim before put_aside(run) { run == old @saved }

  replaced = copy @saved
  select(none)
  commit(plan)
  if examples.is_own(replaced) { put_aside(replaced) }
}

fn put_aside(plan: Plan) {
  @aside.set(plan)
  if not @aside.has_failed { return }
  toasts.show(
    "Your last run couldn't be stored on this device. You can bring it back only until you close or reload this page.",
    kind: :error,
    duration: 0s,
  )
}

fn version() -> Version { Version { plan: @saved, kept: @kept } }

pub fn step_back() {
  var other = version()
  if @history.undo(edit other) { go_to(other) }
}

pub fn step_forward() {
  var other = version()
  if @history.redo(edit other) { go_to(other) }
}

fn go_to(other: Version) {
  // A step that's undone or redone gets back the run that was kept then, and no other.
  claim if other.kept is not none and other.kept != old @kept { put_aside called }
  claim before put_aside(run) { other.kept == run }

  if other.kept != @kept and other.kept is some(run) { put_aside(run) }
  show(other.plan)
}

fn show(plan: Plan) {
  gesture.cancel()
  playhead.rewind()
  @slot.set(plan)
}

// Another tab has changed the plan, and undoing a step from before that would erase its work.
fn start_afresh() {
  gesture.cancel()
  playhead.rewind()
  @history.clear()
}

// The saved plan with another detour on one line, or with as much of it as there's room for.
pub fn with_detour(line: Size, pieces: Int) -> Plan {
  @saved.with_detours(@saved_layout.design.with_detour(line, pieces).detours)
}

pub fn take_advice() {
  claim before commit(plan) {
    @advised.suggestion is some(offered) and plan == @saved.with_detours(offered.detours)
  }

  offered = @advised.suggestion else return
  commit(@saved.with_detours(offered.detours))
}

// The most that a line's detour can be. While the floor is being redrawn, that's as it was last
// measured.
pub fn room_on(line: LineReport) -> Count {
  if not @is_redrawing { return line.room }
  max(@saved_lines.first_where(it => it.number == line.number)?.room else 0, line.detour)
}

// The detour that's suggested for a line, if that's a longer one and nothing is being dragged.
pub fn proposed_detour(line: Size) -> Count? {
  if gesture.draft is not none { return none }
  pieces = try (try @advised.suggestion).detours.get(line)
  if pieces > @saved_layout.design.detours[line] { pieces } else { none }
}
