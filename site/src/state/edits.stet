// Changes to the plan. Each is saved, and is one step to undo.
import widgets/toasts
import ../rules/layout
import ../rules/plan { Plan }
import ../rules/supplies { Supplies, Wait }
import ../rules/words
import ./gesture
import ./history
import ./saved

// A change can take away a line's room. Its detour is then shortened for good, so that it doesn't
// spring back at some later change.
pub fn commit(changed: Plan) {
  claim before saved.save(plan) { plan == layout.fitted(changed) }

  gesture.cancel()
  if changed == saved.plan { return }
  fitted = if changed.straightened() == saved.bare {
    changed.with_detours(saved.bare_layout.with_detours_of(changed).design.detours)
  } else {
    layout.fitted(changed)
  }

  tell_of_shortening(changed, fitted)
  history.record()
  saved.save(fitted)
}

fn tell_of_shortening(wanted: Plan, fitted: Plan) {
  var names = List<Text>()
  for i, line in wanted.lines {
    if fitted.lines[i].detour < line.detour { names.push(words.line_name(line.number)) }
  }

  if names.is_empty() { return }
  toasts.show("There's less room now, so the detour was shortened on {words.listed(names)}.")
}

pub fn resupply(entered: Supplies) {
  var plan = copy saved.plan
  plan.supplies = entered
  commit(plan)
}

pub fn set_wait(push: Size, wait: Wait) {
  var plan = copy saved.plan
  plan.set_wait(push, wait)
  commit(plan)
}

pub fn take_advice() {
  claim before commit(plan) {
    saved.advice.suggestion is some(offered) and plan == saved.plan.with_detours(offered.detours)
  }

  offered = saved.advice.suggestion else return
  commit(saved.plan.with_detours(offered.detours))
}
