// Starting over, and the run that's kept when that replaces one of your own.
import storage
import widgets/toasts
import ../rules/examples { Example }
import ../rules/plan { Plan }
import ../rules/supplies { Supplies }
import ./edits
import ./saved
import ./selection

live slot = storage.slot("last_run", Plan(Supplies {}), shows_notice: false)

pub live run = @slot.found

// The box and the trial are still the same, so they're carried over.
pub fn start_over(example: Example) { replace_run(example.plan(saved.supplies)) }

pub fn bring_back() {
  var plan = copy @run else return
  plan.supplies = saved.supplies
  replace_run(plan)
}

fn replace_run(plan: Plan) {
  // A run of one's own is never replaced without being put aside, and nothing else takes its place.
  claim if examples.is_own(old saved.plan) { put_aside called } else { put_aside never called }
  claim before put_aside(aside) { aside == old saved.plan }

  replaced = copy saved.plan
  selection.select(none)
  edits.commit(plan)
  if examples.is_own(replaced) { put_aside(replaced) }
}

pub fn put_aside(plan: Plan) {
  @slot.set(plan)
  if not @slot.has_failed { return }
  toasts.show(
    "Your last run couldn't be stored on this device. You can bring it back only until you close or reload this page.",
    kind: :error,
    duration: 0s,
  )
}
