// What there is to say about each line, tower and push, for the timeline, the lists and the
// warnings.
import ./design { Design }
import ./network { Count, Network }
import ./plan { Plan }
import ./sweep { Shares, Sweep }
import ./words

pub type Outcome =
  | never_falls
  | head_on(Shares)
  | topples(tower: Count)
  | sets_off(lines: List<Count>)
  | too_late  // Another front has already toppled the spot at its far end.
  | dead_end

// `index` is the line's position in the plan.
pub data LineReport {
  index: Size,
  key number: Count,
  straight: Count,
  detour: Count,
  room: Count,
  sweep: Sweep,
  outcome: Outcome,
}

pub data TowerReport { key number: Count, beat: Count? }

// A push that a front topples, at `beat`, before its hand comes.
pub data Overtaken { key spot: Size, beat: Count }

// Whether a report has the name, the counts and the fronts of the line at its `index`, and says
// that it never falls just if no front enters it.
pub spec fn LineReport.is_true_to(self, drawn: Plan, design: Design) -> Bool {
  @index < drawn.lines.size
    and @index < design.detours.size
    and @number == drawn.lines[@index].number
    and @straight == design.straight.links[@index].pieces
    and @detour == design.detours[@index]
    and @room == design.rooms[@index]
    and @sweep == sweep.sweeps(design.network())[@index]
    and @sweep.pieces == @straight + @detour
    and (@outcome is :never_falls) == (@sweep.head is none and @sweep.tail is none)
}

// The lines in the order of their names.
pub fn lines(drawn: Plan, design: Design) -> List<LineReport> {
  require drawn.lines.size == design.detours.size
  claim every line in result { line.is_true_to(drawn, design) }

  // Each line is listed once, so the counts in the list add up to those in the run.
  claim result.size == drawn.lines.size
  claim every index in 0..drawn.lines.size {
    any line in result { line.index == index }
  }

  claim result.sum(line => line.sweep.pieces) == design.network().links.sum(link => link.pieces)

  run = design.network()
  (beats, sweeps) = (run.beats(), sweep.sweeps(run))
  List
    .filled_by(drawn.lines.size, index => LineReport {
      index,
      number: drawn.lines[index].number,
      straight: design.straight.links[index].pieces,
      detour: design.detours[index],
      room: design.rooms[index],
      sweep: sweeps[index],
      outcome: outcome(drawn, run, beats, sweeps, index),
    })
    .sorted_by(line => line.number)
}

// The numbers of the lines that nothing topples.
pub fn strays(reports: [LineReport]) -> List<Count> {
  claim every number: Count {
    result.has(number)
      == any line in reports { line.number == number and line.outcome is :never_falls }
  }

  reports.filter(line => line.outcome is :never_falls).map(line => line.number)
}

pub fn towers(drawn: Plan, beats: [Count?]) -> List<TowerReport> {
  require beats.size == drawn.spots.size

  // Each tower is listed with its own beat, and nothing else is listed.
  claim result.size == drawn.spots.count(spot => spot.role == :tower)
  claim every i, spot in drawn.spots {
    if spot.role == :tower {
      result.has(TowerReport { number: spot.tower_number, beat: beats[i] })
    }
  }

  var found = List<TowerReport>()
  for i, spot in drawn.spots {
    if spot.role == :tower {
      found.push(TowerReport { number: spot.tower_number, beat: beats[i] })
    }
  }

  found.sorted_by(tower => tower.number)
}

pub fn overtaken(run: Network) -> List<Overtaken> {
  // A push is listed, with the beat that it falls on, just if that's sooner than its hand's.
  claim every push: Overtaken {
    result.has(push)
      == (push.spot < run.roles.size
        and run.roles[push.spot] == :push
        and run.beats()[push.spot] == push.beat
        and push.beat < run.waits[push.spot])
  }

  // Nobody is kept from a push that only a hand would topple.
  claim every push in result { network.has_cause(run, run.beats(), push.spot) }

  var found = List<Overtaken>()
  for spot, fall in run.beats() {
    if run.hand_at(spot) is some(hand) and fall is some(beat) and beat < hand {
      found.push(Overtaken { spot, beat })
    }
  }

  found
}

fn outcome(drawn: Plan, run: Network, beats: [Count?], sweeps: [Sweep], line: Size) -> Outcome {
  require line < sweeps.size
  claim (result is :never_falls) == (sweeps[line].head is none and sweeps[line].tail is none)

  if not sweeps[line].is_toppled() { return :never_falls }
  if sweeps[line].is_head_on() { return :head_on(sweeps[line].shares()) }
  spot = run.links[line].toppled(run.roles, beats) else return :too_late
  if run.roles[spot] == :tower { return :topples(drawn.spots[spot].tower_number) }
  var next = List<Count>()
  for i, link in run.links {
    shares = sweeps[i].shares()
    if (link.from == spot and shares.head > 0) or (link.to == spot and shares.tail > 0) {
      next.push(drawn.lines[i].number)
    }
  }

  if next.is_empty() { :dead_end } else { :sets_off(next.sorted()) }
}

pub fn Outcome.sentence(self) -> Text {
  claim (result == "Nothing topples it") == (self is :never_falls)

  match self {
    :never_falls => "Nothing topples it"
    :head_on(shares) => "Meets head on, {shares.head} + {shares.tail}"
    :topples(tower) => "Topples tower {tower}"
    :sets_off(numbers) => "Sets off {words.listed(numbers.map(it => words.line_name(it)))}"
    :too_late => "Arrives second"
    :dead_end => "Ends there"
  }
}
