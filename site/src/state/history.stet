// Undo and Redo.
import extra/undo
import ../rules/plan { Plan }
import ./kept
import ./saved

// Starting over replaces the kept run too, so Undo has to put back both.
data Version { plan: Plan, kept: Plan? }

var steps = undo.History<Version>.new(max_steps: 200)

pub live can_undo = @steps.can_undo()
pub live can_redo = @steps.can_redo()

fn version() -> Version { Version { plan: saved.plan, kept: kept.run } }

// Notes how things are, just before a change.
pub fn record() { @steps.record(version()) }

pub fn clear() { @steps.clear() }

pub fn step_back() {
  var other = version()
  if @steps.undo(edit other) { go_to(other) }
}

pub fn step_forward() {
  var other = version()
  if @steps.redo(edit other) { go_to(other) }
}

fn go_to(other: Version) {
  // A step that's undone or redone gets back the run that was kept then, and no other.
  claim if other.kept is not none and other.kept != old kept.run { kept.put_aside called }
  claim before kept.put_aside(run) { other.kept == run }

  if other.kept != kept.run and other.kept is some(run) { kept.put_aside(run) }
  saved.save(other.plan)
}
