// Shares out the floor among the lines, for their detours. This goes by the drawing alone, and a
// line keeps its share even while it's empty, so stretching one line never takes room from another.
// The waits have a say only where the towers couldn't fall together otherwise.
import ./design { Design }
import ./finding_bays
import ./floor { Floor }
import ./ground { Ground }
import ./loops { Tower }
import ./network { Count, Network, at_once }
import ./plan { tower_radius }
import ./retiming
import ./track { Track }
import ./winding { Towers, Winder }

// What's left over is handed out this many dominoes at a time at first, and then twice as many.
const first_helping = 30

// A loop that nobody needs has to add this many dominoes, or it's only a wiggle.
const least_spare_loop = 8

// What there is to share the floor among. The tracks have their bays, and `ground` has all else
// that's on the floor.
pub data Site { tracks: List<Track>, towers: List<Towers>, ground: Ground, straight: Network }

// There's a bare track for each of the run's links.
pub fn Site.new(floor: Floor, take tracks: List<Track>, straight: Network) -> Site {
  finding_bays.add_to(edit tracks, floor)
  towers = straight.links.map(link => Towers {
    head: tower_at(floor, link.from),
    tail: tower_at(floor, link.to),
  })

  Site { tracks, towers, ground: ground.of(floor), straight }
}

fn tower_at(floor: Floor, spot: Size) -> Tower? {
  if floor.spots[spot].role != :tower { return none }
  Tower { spot, center: floor.middle_of(floor.spots[spot]), radius: tower_radius / floor.gap }
}

// The floor is shared as if no push waited, so that trying a wait or a new trial moves no domino,
// unless it takes another sharing to bring the towers together. If `enough` has a count for each
// line, this stops as soon as there's room for those.
pub fn share_out(site: Site, enough: List<Count>?) -> List<Track> {
  claim result.size == site.tracks.size

  run = site.straight
  usual = share_for(site, at_once(run.roles, run.links), enough)
  hands = List.filled_by(run.roles.size, spot => run.hand_at(spot)).filter_map(it => it)
  if hands.min() == hands.max() or will_do(usual, run, enough) { return usual }
  by_waits = share_for(site, run, enough)
  if will_do(by_waits, run, enough) { by_waits } else { usual }
}

fn will_do(tracks: [Track], straight: Network, enough: List<Count>?) -> Bool {
  rooms = tracks.map(it => it.room())
  are_enough(rooms, enough) or retiming.soonest(Design.for_timing(straight, rooms), 0) is not none
}

fn are_enough(rooms: [Count], enough: List<Count>?) -> Bool {
  some(counts) = enough else return false
  for line, count in counts {
    if rooms[line] < count { return false }
  }

  true
}

// The lines that need room in the run `straight` get it first. No line gets less room than its bays
// have. It gives them up for longer sweeps, unless that would leave it short.
fn share_for(site: Site, straight: Network, enough: List<Count>?) -> List<Track> {
  claim result.size == site.tracks.size

  least = site.tracks.map(it => it.room())
  var keeps_bays = List.filled(least.size, false)

  // The room that's seen to before the margins, for lines that were left short by those.
  var assured = List<Count>.filled(least.size, 0)
  loop {
    var shares = with_needs_met(site, straight, keeps_bays)
    needy = shares.winders.map(it => not it.track.branches.is_empty())
    shares.enough = enough
    _ = shares.grow_to(assured)
    shares.add_margins(needy)
    short = shares.grow_to(least)
    if short.is_empty() {
      shares.hand_out_the_rest()
      return List.filled_by(least.size, line => shares.winders[line].track)
    }

    for line in short {
      keeps_bays[line] = assured[line] > 0
      assured[line] = least[line]
    }
  }
}

// Short lines have the fewest ways to go, so they choose first. If that leaves some lines without
// the room that they need, it's tried again with those at the front.
fn with_needs_met(site: Site, straight: Network, keeps_bays: [Bool]) -> Shares {
  order =
    List.filled_by(site.tracks.size, i => Size(i)).sorted_by(it => site.tracks[it].points.size)
  var shares = Shares(site, keeps_bays, order)
  missing = shares.meet_needs(straight)
  if missing.sum() == 0 { return shares }
  var again = Shares(site, keeps_bays, order.sorted_by(line => missing[line] == 0))
  if again.meet_needs(straight).sum() < missing.sum() { again } else { shares }
}

// The lines take their turns in `order`.
data Shares {
  ground: Ground,
  winders: List<Winder>,
  order: List<Size>,
  enough: List<Count>? = none,
}

fn Shares.new(site: Site, keeps_bays: [Bool], order: [Size]) -> Shares {
  var ground = site.ground, winders = List<Winder>()
  for line, bayed in site.tracks {
    track = if keeps_bays[line] { bayed } else { Track { points: bayed.points } }
    ground.mark(track.first_trail(), :dominoes)
    if track.room() > 0 { ground.mark(track.points, :kept_by(line)) }
    winders.push(Winder(line, track, site.towers[line]))
  }

  Shares { ground, winders, order }
}

fn Shares.has_enough(self) -> Bool {
  @enough is not none and are_enough(@winders.map(it => it.room), @enough)
}

// Gives the lines that end up short.
fn Shares.grow_to(edit self, rooms: [Count], least: Int = 1) -> List<Size> {
  var short = List<Size>()
  for line in @order {
    if @has_enough() { return [] }
    if not @winders[line].grow(edit @ground, rooms[line], least: least) { short.push(line) }
  }

  short
}

// Makes room for the towers to fall together. What one line can't take is asked of the others. If
// that doesn't do it either, this gives what each line was last short of.
fn Shares.meet_needs(edit self, straight: Network) -> List<Int> {
  // No tower is early by more than the last one takes.
  plenty = straight.last_finale()
  var hoped = List.filled(@winders.size, plenty), missing = List<Int>.filled(@winders.size, 0)
  loop {
    needed = retiming.soonest(Design.for_timing(straight, hoped), 0) else return missing
    short = @grow_to(needed.detours)
    if short.is_empty() { return List.filled(missing.size, 0) }
    for line in short {
      hoped[line] = @winders[line].room
      missing[line] = needed.detours[line] - hoped[line]
    }
  }
}

// The lines that need room will need more if the last tower is held back by hand, so they get their
// first helping before any other line can shut them in.
fn Shares.add_margins(edit self, needy: [Bool]) {
  rooms = List.filled_by(
    needy.size,
    i => Count(if needy[i] { @winders[i].room + first_helping } else { 0 }),
  )
  _ = @grow_to(rooms, least: least_spare_loop)
}

fn Shares.hand_out_the_rest(edit self) {
  var helping = first_helping
  while not @has_enough() {
    rooms = @winders.map(it => Count(it.room + helping))
    if @grow_to(rooms, least: least_spare_loop).size == rooms.size { return }
    helping *= 2
  }
}
