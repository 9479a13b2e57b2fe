// How the dominoes of one line fall, given when a front enters it at each end.
import ./network { Count, Network }

// The pieces are numbered from 0 at the line's head. A front that never comes is none.
pub data Sweep { pieces: Count, head: Count?, tail: Count? }

// A number of dominoes for each of the two fronts.
pub data Shares { head: Int, tail: Int }

pub fn Shares.total(self) -> Int { @head + @tail }

// One sweep for each of the network's links.
pub fn sweeps(run: Network) -> List<Sweep> {
  claim result.size == run.links.size
  claim every i, link in run.links {
    result[i].pieces == link.pieces
      and result[i].head == network.departure(run.roles, run.beats(), link.from)
      and result[i].tail == network.departure(run.roles, run.beats(), link.to)
  }

  beats = run.beats()
  run.links.map(link => Sweep {
    pieces: link.pieces,
    head: network.departure(run.roles, beats, link.from),
    tail: network.departure(run.roles, beats, link.to),
  })
}

pub fn Sweep.is_toppled(self) -> Bool { @head is not none or @tail is not none }

// Whether two fronts run into each other among the line's own dominoes.
pub fn Sweep.is_head_on(self) -> Bool {
  // Each front gets to the domino at its own end no later than the other does.
  claim result
    == (@pieces > 0
      and @head is some(head)
      and @tail is some(tail)
      and @beat_of(0) == head + 1
      and @beat_of(@pieces - 1) == tail + 1)

  @head is some(head) and @tail is some(tail) and (head - tail).abs() < @pieces
}

// How many dominoes each front topples in the end. One that both reach together goes to the head's.
pub fn Sweep.shares(self) -> Shares {
  claim result.head >= 0 and result.tail >= 0
  claim result.total() == if @is_toppled() { @pieces } else { 0 }

  head = @head else return Shares { head: 0, tail: if @tail is none { 0 } else { @pieces } }
  tail = @tail else return Shares { head: @pieces, tail: 0 }
  from_head = ((tail - head + @pieces + 1) / 2).clamp(0, @pieces)
  Shares { head: from_head, tail: @pieces - from_head }
}

// The beat at which a piece falls, or none if it stays up.
pub fn Sweep.beat_of(self, piece: Int) -> Int? {
  require 0 <= piece < @pieces
  claim result == match (@head, @tail) {
    (some(head), some(tail)) => some(min(head + piece + 1, tail + @pieces - piece))
    (some(head), none) => some(head + piece + 1)
    (none, some(tail)) => some(tail + @pieces - piece)
    (none, none) => none
  }

  if piece < @shares().head { (try @head) + piece + 1 } else { (try @tail) + @pieces - piece }
}

// How many dominoes each front has toppled by a beat.
pub fn Sweep.fallen(self, beat: Int) -> Shares {
  // No domino is counted for both fronts.
  claim result.head >= 0 and result.tail >= 0 and result.total() <= @pieces

  // Those that are counted are just those whose beat has come.
  claim every piece in 0..@pieces {
    (piece < result.head or piece >= @pieces - result.tail)
      == (@beat_of(piece) is some(fell) and fell <= beat)
  }

  shares = @shares()
  Shares {
    head: (beat - (@head else beat)).clamp(0, shares.head),
    tail: (beat - (@tail else beat)).clamp(0, shares.tail),
  }
}

// The pieces that are falling on this very beat, of which there's one for each moving front.
pub fn Sweep.fronts(self, beat: Int) -> List<Int> {
  claim every piece in result { 0 <= piece < @pieces and @beat_of(piece) == beat }
  claim every piece in 0..@pieces { @beat_of(piece) != beat or result.has(piece) }

  // A domino that both fronts reach together is listed once.
  claim result.size <= 1 or (result.size == 2 and result[0] != result[1])

  (before, now) = (@fallen(beat - 1), @fallen(beat))
  var pieces = List<Int>()
  if now.head > before.head { pieces.push(now.head - 1) }
  if now.tail > before.tail { pieces.push(@pieces - now.tail) }
  pieces
}

// A domino never stands up again, so it can't fall a second time.
pub proof fn stays_down(sweep: Sweep, earlier: Int, later: Int) {
  require earlier <= later
  claim sweep.fallen(earlier).head <= sweep.fallen(later).head
  claim sweep.fallen(earlier).tail <= sweep.fallen(later).tail
}

// The beat at which the first front enters the line, or 0 if none does.
pub fn Sweep.start(self) -> Int {
  if @head is some(head) { min(head, @tail else head) } else { @tail else 0 }
}

// The beat at which the last of its dominoes falls. A line that stays up is timed as if it were
// pushed at the start, so that it has a clip too.
pub fn Sweep.end(self) -> Int {
  claim if @is_toppled() { @fallen(result).total() == @pieces }
  claim if @is_toppled() and @pieces > 0 { @fallen(result - 1).total() < @pieces }

  if not @is_toppled() { return @pieces }
  shares = @shares()
  by_head = if shares.head > 0 { (@head else 0) + shares.head } else { 0 }
  by_tail = if shares.tail > 0 { (@tail else 0) + shares.tail } else { 0 }
  max(@start(), max(by_head, by_tail))
}
