// One attempt at sharing out the floor. The lines that need room to bring the towers together get
// it first. Then the lines take turns, in the rounds that `Stage` lists.
import ./design { Design }
import ./ground { Ground }
import ./network { Count, Network }
import ./retiming
import ./site { Site }
import ./track { Track }
import ./winding { Winder }

// What's left over is handed out this many dominoes at a time at first, and then twice as many.
const first_helping = 30

// A loop that nobody needs has to add this many dominoes, or it's only a wiggle.
const smallest_spare_loop = 8

// How a line gets the room that its bays would hold. It takes that as branches, in the round after
// the margins or the one before, or else it keeps the bays themselves.
pub type Guarantee = after_margins | before_margins | in_bays

pub type Stage =
  // The lines whose guarantee comes before the margins take their room.
  | early_guarantees
  // The lines that need room will need more if the last tower is held back by hand, so they get a
  // first helping before any other line can shut them in.
  | margins
  // Every line takes the room that it's guaranteed. If some can't, the attempt has failed.
  | guarantees
  // Every line takes so much more. This is repeated until none can take its whole helping.
  | helpings(pieces: Int)
  | finished
  | failed(short: List<Size>)

// The lines take their turns in `order`. In this round `turn` of them have had one, and those in
// `short` didn't get all that they wanted.
pub type Attempt {
  ground: Ground,
  winders: List<Winder>,
  order: List<Size>,
  guarantees: List<Guarantee>,
  bay_rooms: List<Count>,
  is_needy: List<Bool> = [],
  pub readonly stage: Stage,
  turn: Size = 0,
  short: List<Size> = [],
}

// An attempt that has met the needs of a run, as far as it can, and is ready for its first turn.
// Short lines have the fewest ways to go, so they choose first. If that leaves some lines without
// the room that they need, it's tried once more with those at the front.
pub fn Attempt.new(site: Site, run: Network, guarantees: [Guarantee]) -> Attempt {
  order =
    List.filled_by(site.tracks.size, i => Size(i)).sorted_by(it => site.tracks[it].points.size)
  var first = with_lines_as_drawn(site, guarantees, order)
  missing = first.meet_needs(run)
  if missing.sum() == 0 { return first }
  var second = with_lines_as_drawn(site, guarantees, order.sorted_by(line => missing[line] == 0))
  if second.meet_needs(run).sum() < missing.sum() { second } else { first }
}

fn with_lines_as_drawn(site: Site, guarantees: [Guarantee], order: [Size]) -> Attempt {
  var ground = site.ground, winders = List<Winder>()
  for line, bayed in site.tracks {
    track = if guarantees[line] == :in_bays { bayed } else { Track { points: bayed.points } }
    ground.mark(track.first_trail(), :dominoes)
    if track.room() > 0 { ground.mark(track.points, :kept_by(line)) }
    winders.push(Winder(line, track, site.towers[line]))
  }

  stage: Stage = if order.is_empty() { :finished } else { :early_guarantees }
  Attempt { ground, winders, order, guarantees, bay_rooms: site.bay_rooms, stage }
}

// Makes room for the towers to fall together. What one line can't take is asked of the others. If
// that doesn't do it either, this gives what each line was last short of. Each time round, less is
// hoped of some line, so it ends.
fn Attempt.meet_needs(edit self, run: Network) -> List<Int> {
  // No tower is early by more than the last one takes.
  var hoped = List.filled(@winders.size, run.last_finale())
  var missing = List<Int>.filled(@winders.size, 0)
  while retiming.soonest(Design.for_timing(run, hoped), 0) is some(needed) {
    var has_all = true
    for line in @order {
      if @winders[line].grow(edit @ground, needed.detours[line]) { continue }
      hoped[line] = @winders[line].room
      missing[line] = needed.detours[line] - hoped[line]
      has_all = false
    }

    if has_all {
      missing.fill(0)
      break
    }
  }

  @is_needy = @winders.map(it => not it.track.branches.is_empty())
  missing
}

pub fn Attempt.is_over(self) -> Bool { @stage is :finished | :failed(_) }

// Lets the next line take the room that it wants in this round.
pub fn Attempt.take_turn(edit self) {
  line = @order[@turn]
  room = @winders[line].room
  (wanted, smallest_loop): (Int, Int) = match @stage {
    :early_guarantees =>
      (if @guarantees[line] == :before_margins { @bay_rooms[line] } else { 0 }, 1)
    :margins => (if @is_needy[line] { room + first_helping } else { 0 }, smallest_spare_loop)
    :guarantees => (@bay_rooms[line], 1)
    :helpings(pieces) => (room + pieces, smallest_spare_loop)
    :finished | :failed(_) => panic("the attempt is over")
  }

  if not @winders[line].grow(edit @ground, wanted, smallest_loop: smallest_loop) {
    @short.push(line)
  }

  @turn += 1
  if @turn == @order.size { (@stage, @turn, @short) = (@next_stage(), 0, []) }
}

fn Attempt.next_stage(self) -> Stage {
  match @stage {
    :early_guarantees => :margins
    :margins => :guarantees
    :guarantees => if @short.is_empty() { :helpings(first_helping) } else { :failed(@short) }
    :helpings(pieces) => if @short.size < @order.size { :helpings(pieces * 2) } else { :finished }
    :finished | :failed(_) => @stage
  }
}

pub fn Attempt.track_of(self, line: Size) -> Track { @winders[line].track }

pub fn Attempt.has_room_for(self, detours: [Count]) -> Bool {
  for line, detour in detours {
    if @winders[line].room < detour { return false }
  }

  true
}

// Whether the lines have the room for the towers of a run to fall together.
pub fn Attempt.can_bring_together(self, run: Network) -> Bool {
  retiming.soonest(Design.for_timing(run, @winders.map(it => it.room)), 0) is not none
}
