import json
import ./sketches { Sketch }
import ./supplies { Supplies }

// The proof is about calls that return, and stops short of the text that's saved.
test "advice can be taken on any drawing, and survives being saved" (sketch: Sketch, box: u8) {
  drawn = sketch.plan(Supplies { box: 100 + Int(box) * 2 })
  expect is_built_as_offered(drawn)
  offered = advise(Layout(drawn).design).suggestion else return
  saved = json.encode(fitted(drawn.with_detours(offered.detours)))
  expect Layout(json.decode<Plan>(saved)).design == offered
}
