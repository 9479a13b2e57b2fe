// Proofs that "Use these detours" gives the very run that was offered, and that changing some
// detours leaves the others alone.
import ./advice { advise }
import ./layout { Layout, fitted }
import ./plan { Plan }

// These are the page's steps, as the claims on `take_advice` and `commit` in edits.stet say. The
// page itself never calls this.
pub fn is_built_as_offered(drawn: Plan) -> Bool {
  claim result

  offered = advise(Layout(drawn).design).suggestion else return true
  taken = drawn.with_detours(offered.detours)
  prove identical(taken.straightened(), drawn.straightened())
  saved = fitted(taken)
  prove identical(saved, taken)
  built = Layout(saved).design
  saved == taken
    and saved.spots == drawn.spots
    and built == offered
    and built.tally().needed() <= drawn.supplies.box
}

// A line's dominoes are placed from its track and its detour, and from nothing else.
pub proof fn leaves_a_line_alone(drawn: Plan, changed: Plan, line: Size) {
  require identical(drawn.straightened(), changed.straightened())
  require line < drawn.lines.size and line < changed.lines.size
  require changed.lines[line].detour == drawn.lines[line].detour
  claim if Layout(drawn) returns before and Layout(changed) returns after {
    identical(after.tracks[line], before.tracks[line])
      and after.design.detours[line] == before.design.detours[line]
  }
}
