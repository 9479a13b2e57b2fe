// Works out which lines are short of room, when the floor keeps the towers apart.
import ./design { Design }
import ./network { Count }
import ./retiming { Leeway, kept_to }
import ./search
import ./thrift
import ./words

// How many dominoes each line needs room for, beyond the most that it can take now. Where lines
// only fork, these add up to as few as will do.
pub fn of(design: Design) -> List<Count> {
  claim result.size == design.rooms.size

  // With that much more room, some detours would bring the towers together.
  claim any choice: Design {
    choice.straight == design.straight
      and choice.falls_within(0)
      and every line, more in result { choice.detours[line] <= design.rooms[line] + more }
  }

  // No tower is early by more than the last one takes.
  plenty = design.straight.last_finale()
  roomy = Design.for_timing(design.straight, design.rooms.map(room => Count(room + plenty)))
  soonest = retiming.soonest(roomy, 0) else panic("every tower can be held back on its own lines")
  thrifty = overrunning_least(roomy, design)
  chosen = if thrifty.network().spread() == 0 { thrifty } else { soonest }
  List.filled_by(design.rooms.size, line => max(chosen.detours[line] - design.rooms[line], 0))
}

// The detours that go least past the rooms that there really are, given which front gets to each
// meeting point first.
fn overrunning_least(roomy: Design, design: Design) -> Design {
  claim result.straight == roomy.straight

  leeway = Leeway(roomy)
  var demands = leeway.demands(0)
  earliest = demands.earliest() else return roomy
  for spot in 0..earliest.size {
    first = demands.causes[spot].min_by(it => earliest[it.source] + it.beats) else continue
    demands.causes[spot] = [first]
  }

  ways = retiming.ways_in(design.filled().network(), leeway.slowest)
  kept_to(roomy, thrift.least_overrun(earliest, demands.latest, search.firm_limits(demands), ways))
}

// A line's number, and how many more dominoes it needs room for.
pub data Shortage { number: Count, pieces: Count }

// Such as "Line B needs room for 12 more dominoes, and line D for 3."
pub fn sentence(shortages: [Shortage]) -> Text {
  var text = ""
  for i, shortage in shortages {
    (name, pieces) = (words.line_name(shortage.number), shortage.pieces)
    text += if i == 0 {
      "Line {name} needs room for {pieces.with_noun("more domino", "more dominoes")}"
    } else {
      ", {if i == shortages.size - 1 { "and " } else { "" }}line {name} for {pieces.with_commas()}"
    }
  }

  "{text}."
}
