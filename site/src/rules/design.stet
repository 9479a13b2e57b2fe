// A run as numbers: what it takes from the box, and how long each line's detour is.
import ./network { Count, Link, Network, Role }
import ./sweep

// `straight` is the run without detours. Each of its links has a detour, and room for so many
// dominoes in that.
pub type Design {
  pub readonly straight: Network,
  pub readonly detours: List<Count>,
  pub readonly rooms: List<Count>,
  pub readonly tower_pieces: Count,
  pub readonly box: Count,
}
  claim @detours.size == @straight.links.size and @rooms.size == @straight.links.size
  claim every line in 0..@detours.size { @detours[line] <= @rooms[line] }

// A design that has no detours yet.
pub fn Design.new(straight: Network, rooms: [Count], tower_pieces: Count, box: Count) -> Design {
  require rooms.size == straight.links.size

  Design { straight, detours: List.filled(rooms.size, 0), rooms, tower_pieces, box }
}

// A design for asking only what the floor has room for. It has an empty box, and towers that take
// no dominoes, since neither changes when anything falls.
pub fn Design.for_timing(straight: Network, rooms: [Count]) -> Design {
  Design(straight, rooms, 0, 0)
}

// Whether two designs differ in nothing but their detours.
pub spec fn Design.has_same_lines(self, other: Design) -> Bool {
  @straight == other.straight
    and @rooms == other.rooms
    and @tower_pieces == other.tower_pieces
    and @box == other.box
}

// Whether a design is another with some of its detours made longer, or none.
pub spec fn Design.lengthens(self, start: Design) -> Bool {
  @has_same_lines(start)
    and every line in 0..@detours.size { start.detours[line] <= @detours[line] }
}

// Whether the towers that fall do so within `spread` beats of each other.
pub spec fn Design.falls_within(self, spread: Int) -> Bool {
  if @network() returns run and run.spread() returns apart { apart <= spread }
}

// Whether the towers fall more than `spread` beats apart, however the detours are lengthened.
pub spec fn Design.is_stuck_beyond(self, spread: Int) -> Bool {
  every choice: Design {
    if choice.lengthens(self) and choice.network() returns run and run.spread() returns apart {
      apart > spread
    }
  }
}

// Where the dominoes go. There are `spare` left in the box, or else it's `short` of some.
pub data Tally { lines: Int, detours: Int, spots: Int, towers: Int, spare: Int, short: Int }

pub fn Tally.needed(self) -> Int { @lines + @detours + @spots + @towers }

// The run with its detours.
pub fn Design.network(self) -> Network {
  claim result.roles == @straight.roles and result.waits == @straight.waits
  claim result.links.size == @detours.size
  claim every line, link in @straight.links {
    result.links[line] == Link { ..link, pieces: link.pieces + @detours[line] }
  }

  Network {
    roles: @straight.roles,
    waits: @straight.waits,
    links: List.filled_by(@detours.size, line => Link {
      ..@straight.links[line],
      pieces: @straight.links[line].pieces + @detours[line],
    }),
  }
}

fn Design.pieces_in(self, role: Role) -> Count {
  if role == :tower { @tower_pieces } else { 1 }
}

// How many dominoes it takes to build a design.
pub spec fn needs(design: Design) -> Int {
  design.straight.links.sum(link => link.pieces)
    + design.detours.sum()
    + design.straight.roles.sum(role => design.pieces_in(role))
}

pub fn Design.tally(self) -> Tally {
  // The total is every line's own count, one domino for each push and joint, and the towers.
  claim result.needed()
    == @network().links.sum(link => link.pieces) + @straight.roles.sum(role => @pieces_in(role))

  // Every domino is on the floor or in the box, unless the box is short, and then it's empty.
  claim result.needed() + result.spare == @box + result.short
  claim min(result.spare, result.short) == 0
  claim result.needed() == needs(self)

  // Each part is what its name says, so two slips can't cancel out in the total.
  claim result.lines == @straight.links.sum(link => link.pieces)
    and result.detours == @detours.sum()
  claim result.spots == @straight.roles.count(role => role != :tower)
  claim result.towers == @straight.tower_count() * @tower_pieces

  var lines = 0, detours = 0, spots = 0, towers = 0
  for line, link in @straight.links {
    invariant lines == @straight.links[..line].sum(it => it.pieces)
      and detours == @detours[..line].sum()

    lines += link.pieces
    detours += @detours[line]
  }

  for spot, role in @straight.roles {
    invariant spots + towers == @straight.roles[..spot].sum(it => @pieces_in(it))
    invariant spots == @straight.roles[..spot].count(it => it != :tower)
    invariant towers == @straight.roles[..spot].count(it => it == :tower) * @tower_pieces

    if role == :tower { towers += @tower_pieces } else { spots += 1 }
  }

  left = @box - (lines + detours + spots + towers)
  Tally { lines, detours, spots, towers, spare: max(left, 0), short: max(-left, 0) }
}

pub fn Design.fits_the_box(self) -> Bool {
  claim result == (needs(self) <= @box)

  @tally().short == 0
}

// How many of the run's dominoes are down at a beat, counting a tower's when it falls.
pub fn Design.fallen(self, beat: Int) -> Int {
  run = @network()
  var count = sweep.sweeps(run).sum(line => line.fallen(beat).total())
  for spot, fall in run.beats() {
    if fall is some(fell) and fell <= beat { count += @pieces_in(run.roles[spot]) }
  }

  count
}

// Gives a line a detour of so many dominoes, or of as many as there's room for.
pub fn Design.set_detour(edit self, line: Size, pieces: Int) {
  require line < @detours.size
  claim @has_same_lines(old self)
  claim every other, detour in @detours {
    detour == if other == line { min(max(pieces, 0), @rooms[line]) } else { (old @detours)[other] }
  }

  @detours[line] = pieces.clamp(0, @rooms[line])
}

pub fn Design.with_detour(self, line: Size, pieces: Int) -> Design {
  var changed = self
  changed.set_detour(line, pieces)
  changed
}

pub fn Design.straightened(self) -> Design { Design(@straight, @rooms, @tower_pieces, @box) }

// The design with every detour as long as there's room for.
pub fn Design.filled(self) -> Design { Design { ..self, detours: @rooms } }

// The shortest detour with which a line's clip ends at `beat`, or as near to it as it can. That
// isn't a domino for each beat, since two fronts that meet head on topple two in a beat.
pub fn Design.detour_ending_at(self, line: Size, beat: Int) -> Int {
  var low = 0, high: Int = @rooms[line]
  while low < high {
    middle = (low + high) / 2
    end = sweep.sweeps(@with_detour(line, middle).network())[line].end()
    if end < beat { low = middle + 1 } else { high = middle }
  }

  low
}
