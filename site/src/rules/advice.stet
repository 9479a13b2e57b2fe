// Suggests detours that make the towers fall together, or as nearly as the box and the floor allow.
import ./design { Design, needs }
import ./search { Found }
import ./words

// What keeps the towers apart: a box that's short of some dominoes, or a lack of room for detours.
// If the search was cut short, fewer dominoes might do, and the box might even have enough.
pub type Obstacle = box(short: Int) | maybe_box(short: Int) | floor

pub fn Obstacle.sentence(self) -> Text {
  match self {
    :box(short) => "To fall together, they'd need {words.dominoes(short)} more than the box holds."
    :maybe_box(short) => "To fall together, they may need up to {words.dominoes(short)} more than the box holds. This run is too large to try every way."
    :floor => "There isn't room for long enough detours."
  }
}

pub data Advice {
  suggestion: Design?,
  obstacle: Obstacle?,  // This is none if the towers fall together, or the suggestion gets them to.
}

pub fn advise(design: Design) -> Advice {
  claim if result.suggestion is some(suggestion) {
    needs(suggestion) <= design.box and suggestion.has_same_lines(design)
  }

  // Taking the advice never makes things worse, unless the run already needs too many dominoes.
  claim if result.suggestion is some(suggestion) and design.fits_the_box() {
    suggestion.network().spread() < design.network().spread()
  }

  // The floor is only blamed if no detours that there's room for would bring the towers together.
  claim if result.obstacle is some(:floor) {
    every choice: Design {
      if choice.has_same_lines(design)
          and choice.network() returns run
          and run.spread() returns apart {
        apart > 0
      }
    }
  }

  // The box is only blamed if some detours would, with just so many dominoes more than it holds.
  claim if result.obstacle is some(:box(short) | :maybe_box(short)) {
    short > 0 and any choice: Design {
      choice.has_same_lines(design)
        and choice.network().spread() == 0
        and needs(choice) == design.box + short
    }
  }

  // One of the two is blamed just when following the advice leaves the towers apart, or the box
  // short.
  spec followed = result.suggestion else design
  claim (result.obstacle is none)
    == (design.network().finales().size < 2
      or (needs(followed) <= design.box and followed.network().spread() == 0))

  if design.network().finales().size < 2 { return Advice { suggestion: none, obstacle: none } }

  // Detours that someone made by hand are kept, unless starting again does better.
  var suggestion: Design? = none
  var to_beat = if design.fits_the_box() { design.network().spread() } else { Int.max_value() }
  straight = design.straightened()
  starts: List<Design> = if design == straight { [design] } else { [design, straight] }
  for start in starts {
    invariant if suggestion is none {
      to_beat == if design.fits_the_box() { design.network().spread() } else { Int.max_value() }
    }

    invariant if suggestion is some(best) {
      needs(best) <= design.box
        and best.has_same_lines(design)
        and best.network().spread() == to_beat
        and if design.fits_the_box() { to_beat < design.network().spread() }
    }

    if closest_within_box(start) is some(found) and found.network().spread() < to_beat {
      to_beat = found.network().spread()
      suggestion = found
    }
  }

  if to_beat == 0 { return Advice { suggestion, obstacle: none } }

  // Trying again with a box that never runs out shows what's in the way, if anything is.
  ideal = without_a_box(design) else return Advice { suggestion, obstacle: :floor }
  if ideal.design.fits_the_box() { return Advice { suggestion: ideal.design, obstacle: none } }
  short = ideal.design.tally().short
  if ideal.is_cut_short { return Advice { suggestion, obstacle: :maybe_box(short) } }
  Advice { suggestion, obstacle: :box(short) }
}

// The fewest dominoes that were found to bring the towers together, however many that is.
fn without_a_box(design: Design) -> Found? {
  claim if result is some(ideal) {
    ideal.design.has_same_lines(design)
      and ideal.design.network().spread() == 0
      and ideal.design.network().spread() returns _
  }

  claim if result is none { design.straightened().is_stuck_beyond(0) }

  searched = try search.cheapest(design.straightened(), 0)
  var found: List<Design> = [searched.design]

  // On a very large run the search may have been cut short, and then the quick way can do better.
  for start in [design, design.straightened()] {
    found.push(delayed(start, start.network().last_finale(), start.rooms.sum()))
  }

  best = try found.filter(it => it.network().spread() == 0).min_by(it => it.detours.sum())
  Found { ..searched, design: best }
}

// The closest that the towers can be brought with the spare dominoes. This is none if there aren't
// any to begin with, because the box is short.
fn closest_within_box(design: Design) -> Design? {
  claim if result is some(found) { needs(found) <= design.box and found.has_same_lines(design) }

  if not design.fits_the_box() { return none }
  var best = held_back(design)

  // Where lines meet again, it can pay to hold back the last tower too, or to change which front
  // gets to a meeting point first. Usually it doesn't, and then the first try is the only one.
  var too_close = -1, goal = best.network().spread() - 1
  while goal > too_close {
    if search.cheapest(design, goal) is some(found) and found.design.fits_the_box() {
      best = found.design
    } else {
      too_close = goal
    }

    goal = (too_close + best.network().spread()).floor_div(2)
  }

  best
}

// Holds the early towers back as far as the spare dominoes go, and leaves the last one as it is.
fn held_back(design: Design) -> Design {
  require design.fits_the_box()
  claim needs(result) <= design.box and result.has_same_lines(design)

  finales = design.network().finales()
  var best = design, reached: Int = finales.min() else 0, limit: Int = finales.max() else 0
  var goal = limit
  while reached < limit {
    attempt = delayed(design, goal, design.tally().spare)
    if attempt.network().finales().all(beat => beat >= goal) {
      (best, reached) = (attempt, goal)
    } else {
      limit = goal - 1
    }

    goal = (reached + limit + 1) / 2
  }

  best
}

// Adds up to `budget` dominoes so that no tower falls before `goal`, and stops if it can't go on.
fn delayed(start: Design, goal: Int, budget: Int) -> Design {
  require budget >= 0
  claim result.has_same_lines(start) and result.detours.sum() <= start.detours.sum() + budget

  var design = start, left = budget
  loop {
    invariant left >= 0 and design.detours.sum() + left <= start.detours.sum() + budget

    stretch = next_stretch(design, goal) else return design
    pieces = min(stretch.pieces, left)
    if pieces <= 0 { return design }
    design.set_detour(stretch.line, design.detours[stretch.line] + pieces)
    left -= pieces
  }
}

// More dominoes for one line. `gain` is how many beats nearer the goal that brings the towers,
// added up.
data Stretch { line: Size, pieces: Int, gain: Int }

// The best place to hold back the earliest tower. A line that leads to several early towers is
// preferred, since each domino there does the work of several.
fn next_stretch(design: Design, goal: Int) -> Stretch? {
  run = design.network()
  (tower, beat) = try run.earliest_tower()
  if beat >= goal { return none }
  run.route_to(tower)
    .filter_map(line => stretch_of(design, line, goal - beat, goal))
    .max_by(it => (it.gain * 1000 / it.pieces, design.rooms[it.line] - design.detours[it.line]))
}

// Up to `wanted` dominoes on a line, cut down so that the last tower falls no later than it did.
fn stretch_of(design: Design, line: Size, wanted: Int, goal: Int) -> Stretch? {
  detour = design.detours[line]
  before = design.network().finales()
  last = design.network().last_finale()
  var pieces = min(wanted, design.rooms[line] - detour)
  for tower, beat in design.with_detour(line, detour + pieces).network().finales() {
    if beat > last { pieces = min(pieces, last - before[tower]) }
  }

  if pieces <= 0 { return none }
  after = design.with_detour(line, detour + pieces).network().finales()
  gain = after.sum(beat => min(beat, goal)) - before.sum(beat => min(beat, goal))
  Stretch { line, pieces, gain }
}
