// Suggests detours that make the towers fall together, or as nearly as the box and the floor allow.
import ./design { Design, needs }
import ./network { Network }

// What keeps the towers apart: a box that's short of some dominoes, or a lack of room for detours.
pub type Obstacle = box(short: Int) | floor

pub data Advice {
  suggestion: Design?,
  obstacle: Obstacle?,  // This is none if the towers fall together, or the suggestion gets them to.
}

pub fn advise(design: Design) -> Advice {
  claim if result.suggestion is some(suggestion) {
    needs(suggestion) <= design.box and suggestion.has_same_lines(design)
  }

  // Taking the advice never makes things worse, unless the run already needs too many dominoes.
  claim if result.suggestion is some(suggestion) and design.fits_the_box() {
    suggestion.network().spread() < design.network().spread()
  }

  if design.network().finales().size < 2 { return Advice { suggestion: none, obstacle: none } }

  // Detours that someone made by hand are kept, unless starting again does better.
  var suggestion: Design? = none
  var to_beat = if design.fits_the_box() { design.network().spread() } else { Int.max_value() }
  for start in [design, design.straightened()] {
    invariant if design.fits_the_box() { to_beat <= design.network().spread() }
    invariant if suggestion is some(best) {
      needs(best) <= design.box
        and best.has_same_lines(design)
        and best.network().spread() == to_beat
        and if design.fits_the_box() { to_beat < design.network().spread() }
    }

    if closest_within_box(start) is some(found) and found.network().spread() < to_beat {
      to_beat = found.network().spread()
      suggestion = found
    }
  }

  Advice { suggestion, obstacle: if to_beat == 0 { none } else { obstacle(design) } }
}

// Finds out what's in the way by trying again with a box that never runs out.
fn obstacle(design: Design) -> Obstacle {
  shortfalls = [design, design.straightened()].filter_map(start => {
    ideal = delayed(start, last_finale(start.network()), start.rooms.sum())
    if ideal.network().spread() == 0 { some(ideal.tally().short) } else { none }
  })

  :box(shortfalls.min() else return :floor)
}

fn last_finale(run: Network) -> Int { run.finales().max() else 0 }

// Holds the early towers back as far as the spare dominoes go. This is none if there aren't any
// to begin with, because the box is short.
fn closest_within_box(design: Design) -> Design? {
  claim if result is some(found) { needs(found) <= design.box and found.has_same_lines(design) }

  if not design.fits_the_box() { return none }
  finales = design.network().finales()
  var best = design, reached: Int = finales.min() else 0, limit: Int = finales.max() else 0
  var goal = limit
  while reached < limit {
    invariant needs(best) <= design.box and best.has_same_lines(design)

    attempt = delayed(design, goal, design.tally().spare)
    if attempt.network().finales().all(beat => beat >= goal) {
      (best, reached) = (attempt, goal)
    } else {
      limit = goal - 1
    }

    goal = (reached + limit + 1) / 2
  }

  best
}

// Adds up to `budget` dominoes so that no tower falls before `goal`, and stops if it can't go on.
fn delayed(start: Design, goal: Int, budget: Int) -> Design {
  require budget >= 0
  claim result.has_same_lines(start) and result.detours.sum() <= start.detours.sum() + budget

  var design = start, left = budget
  loop {
    invariant left >= 0 and design.detours.sum() + left <= start.detours.sum() + budget

    stretch = next_stretch(design, goal) else return design
    pieces = min(stretch.pieces, left)
    if pieces <= 0 { return design }
    design.set_detour(stretch.line, design.detours[stretch.line] + pieces)
    left -= pieces
  }
}

// More dominoes for one line. `gain` is how many beats nearer the goal that brings the towers,
// added up.
data Stretch { line: Size, pieces: Int, gain: Int }

// The best place to hold back the earliest tower. A line that leads to several early towers is
// preferred, since each domino there does the work of several.
fn next_stretch(design: Design, goal: Int) -> Stretch? {
  run = design.network()
  (tower, beat) = try run.earliest_tower()
  if beat >= goal { return none }
  run.route_to(tower)
    .filter_map(line => stretch_of(design, line, goal - beat, goal))
    .max_by(it => (it.gain * 1000 / it.pieces, design.rooms[it.line] - design.detours[it.line]))
}

// Up to `wanted` dominoes on a line, cut down so that the last tower falls no later than it did.
fn stretch_of(design: Design, line: Size, wanted: Int, goal: Int) -> Stretch? {
  detour = design.detours[line]
  before = design.network().finales()
  last = last_finale(design.network())
  var pieces = min(wanted, design.rooms[line] - detour)
  for tower, beat in design.with_detour(line, detour + pieces).network().finales() {
    if beat > last { pieces = min(pieces, last - before[tower]) }
  }

  if pieces <= 0 { return none }
  after = design.with_detour(line, detour + pieces).network().finales()
  gain = after.sum(beat => min(beat, goal)) - before.sum(beat => min(beat, goal))
  Stretch { line, pieces, gain }
}
