// Shares out the floor among the lines, for their detours. This goes by the drawing alone, and a
// line keeps its share even while it's empty, so stretching one line never takes room from another.
import ./design { Design }
import ./ground { Ground }
import ./network { Count, Network }
import ./retiming
import ./track { Track }
import ./winding { Towers, Winder }

// What's left over is handed out this many dominoes at a time at first, and then twice as many.
const first_helping = 30

// A loop that nobody needs has to add this many dominoes, or it's only a wiggle.
const least_spare_loop = 8

// The tracks come with their bays, and `ground` has all else that's on the floor. No line gets less
// room than its bays have. It gives them up for longer sweeps, unless that would leave it short.
pub fn share_out(
  bayed: [Track],
  towers: [Towers],
  ground: Ground,
  straight: Network,
) -> List<Track> {
  claim result.size == bayed.size

  least = bayed.map(it => it.room())
  var keeps_bays = List.filled(bayed.size, false)
  loop {
    var shares = Shares(bayed, towers, keeps_bays, ground)
    shares.meet_needs(straight)
    short = shares.grow_to(least)
    if short.is_empty() {
      shares.hand_out_the_rest()
      return List.filled_by(bayed.size, line => shares.winders[line].track)
    }

    for line in short { keeps_bays[line] = true }
  }
}

data Shares { ground: Ground, winders: List<Winder> }

fn Shares.new(bayed: [Track], towers: [Towers], keeps_bays: [Bool], take ground: Ground) -> Shares {
  var winders = List<Winder>()
  for line, with_bays in bayed {
    track = if keeps_bays[line] { with_bays } else { Track { points: with_bays.points } }
    ground.mark(track.first_trail(), :dominoes)
    if track.room() > 0 { ground.mark(track.points, :kept_by(line)) }
    winders.push(Winder(line, track, towers[line]))
  }

  Shares { ground, winders }
}

// Gives the lines that end up short. Those that have least to gain go first, since they're often
// the most hemmed in.
fn Shares.grow_to(edit self, rooms: [Count], least: Int = 1) -> List<Size> {
  var short = List<Size>()
  for line in List.filled_by(rooms.size, i => Size(i)).sorted_by(line => rooms[line]) {
    if not @winders[line].grow(edit @ground, rooms[line], least: least) { short.push(line) }
  }

  short
}

// Makes room for the towers to fall together. What one line can't take is asked of the others.
fn Shares.meet_needs(edit self, straight: Network) {
  plenty: Count = straight.finales().max() else 0
  var hoped = List.filled(@winders.size, plenty)
  while retiming.soonest(Design(straight, hoped, 0, 0), 0) is some(needed) {
    short = @grow_to(needed.detours)
    if short.is_empty() { return }
    for line in short { hoped[line] = @winders[line].room }
  }
}

fn Shares.hand_out_the_rest(edit self) {
  var helping = first_helping
  loop {
    rooms = @winders.map(it => Count(it.room + helping))
    if @grow_to(rooms, least: least_spare_loop).size == rooms.size { return }
    helping *= 2
  }
}
