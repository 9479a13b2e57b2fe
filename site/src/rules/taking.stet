// A proof that "Use these detours" gives the very run that was offered.
import ./advice { advise }
import ./layout { Layout, fitted }
import ./plan { Plan }

// These are the page's steps, as the claims on `take_advice` and `commit` in the store say. The
// page itself never calls this.
pub fn is_built_as_offered(drawn: Plan) -> Bool {
  claim result

  offered = advise(Layout(drawn).design).suggestion else return true
  taken = drawn.with_detours(offered.detours)
  prove identical(taken.straightened(), drawn.straightened())
  saved = fitted(taken)
  prove identical(saved, taken)
  built = Layout(saved).design
  saved == taken and built == offered and built.tally().needed() <= drawn.supplies.box
}
