// Finds the branches for one line's detour. It takes the longest loop that it can, from the line or
// from a loop that it already has, and then the next longest. Lengths are in gaps.
import math { pi }
import ./branches { Branch }
import ./curve
import ./ground { Ground, Kind }
import ./loops { Tower }
import ./network { Count }
import ./piece { Piece, turned_round }
import ./track { Track }
import ./vector { Vector }

// A loop goes straight out from its stretch, or else along a wall or a diagonal.
const compass: List<Vector> =
  List.filled_by(8, i => Vector { x: (pi / 4.0 * F64(i)).cos(), y: (pi / 4.0 * F64(i)).sin() })

// No hairpin takes the place of more points than this.
const widest = 30

// A swing leaves its line so many points from the tower, and passes that at each of these breadths.
// A line that's too short for the first is left as it's drawn.
const run_ups = [7, 8, 9, 10, 12, 14, 17, 20, 24, 29, 35, 42, 50]
const breadths = [1.0, 1.6, 2.5, 4.0]

// The towers at a line's two ends.
pub data Towers { head: Tower? = none, tail: Tower? = none }

// `hopes` are the branches that might still be added, each with the most that it could take. While
// `is_open`, the last branch has taken only what was wanted, and may go further.
pub type Winder {
  line: Size,
  towers: Towers,
  pub readonly track: Track,
  pub readonly room: Count,
  shortfall: F64,
  trails: List<List<Piece>>,
  surveyed: Size = 0,
  hopes: Heap<Branch> = Heap(),
  is_open: Bool = false,
}

pub fn Winder.new(line: Size, track: Track, towers: Towers) -> Winder {
  points = track.first_trail()
  trail = List.filled_by(points.size, i => Piece {
    at: points[i],
    heading: (points[min(i + 1, points.size - 1)] - points[max(i - 1, 0)]).unit(),
  })

  Winder { line, towers, track, room: track.room(), shortfall: track.shortfall(), trails: [trail] }
}

// Takes floor until there's room for so many dominoes, and says whether there is. No new loop is
// begun for fewer than `smallest_loop`.
pub fn Winder.grow(edit self, edit ground: Ground, wanted: Int, smallest_loop: Int = 1) -> Bool {
  if @room < wanted and @is_open {
    begun = @track.branches.pop() else panic("no branch is open")
    @room -= begun.pieces
    most = @most_in(Branch { ..begun, pieces: @hope_for(begun, ground) }, ground)
    @add(Branch { ..begun, pieces: max(most, begun.pieces) }, edit ground, wanted)
  }

  while @room < wanted {
    @survey(ground)
    best = @best(ground, smallest_loop) else return false
    @add(best, edit ground, wanted)
  }

  true
}

fn Winder.add(edit self, longest: Branch, edit ground: Ground, wanted: Int) {
  branch = Branch { ..longest, pieces: min(longest.pieces, Count(wanted - @room)) }
  outline = branch.outline(branch.pieces)
  @track.branches.push(branch)
  @room += branch.pieces
  @is_open = branch.pieces < longest.pieces

  // On a bend, a short loop may cut the corner.
  ground.mark(branch.outline(1).map(it => it.at), :kept_by(@line))
  ground.mark(outline.map(it => it.at), if @is_open { :kept_by(@line) } else { :dominoes })
  if not @is_open { @trails.push(outline) }
}

fn is_longer(one: Branch, other: Branch) -> Bool { one.pieces > other.pieces }

// The floor only fills up, so a hope never grows. A branch that's still nearly as long as the next
// one's hope will do.
fn Winder.best(edit self, ground: Ground, smallest_loop: Int) -> Branch? {
  while @hopes.peek() is some(next) and next.pieces >= smallest_loop {
    hope = try @hopes.pop(is_longer)
    if @track.branches.any(it => it.overlaps(hope)) { continue }
    to_beat = max((@hopes.peek()?.pieces else 0) * 9 / 10, smallest_loop)
    var branch = hope
    if @track.branches.is_empty() { branch.replaces += @shortfall }
    branch.pieces = min(branch.pieces, @hope_for(branch, ground))
    if branch.pieces >= to_beat { branch.pieces = @most_in(branch, ground) }
    if branch.pieces >= to_beat { return branch }
    if branch.pieces > 0 {
      @hopes.push(Branch { ..hope, pieces: branch.pieces }, is_longer)
    }
  }

  none
}

fn Winder.stretch_of(self, branch: Branch) -> List<Vector> {
  @trails[branch.trail][branch.first..branch.last + 1].map(piece => piece.at)
}

fn Winder.hope_for(self, branch: Branch, ground: Ground) -> Count {
  branch.pieces_at(branch.shape.reach_on(ground, kind => @is_own(kind, branch)))
}

// The most dominoes that a branch can take, out of those that it hopes for.
fn Winder.most_in(self, branch: Branch, ground: Ground) -> Count {
  is_too_long = branch.shape.length(branch.shape.lowest()) > branch.replaces + 1.0
  if branch.pieces == 0 or is_too_long or not @fits(branch, 1, ground) { return 0 }
  var low: Count = 1, high = branch.pieces, tried = branch.pieces
  while low < high {
    if @fits(branch, tried, ground) { low = tried } else { high = tried - 1 }
    tried = (low + high + 1) / 2
  }

  low
}

fn Winder.fits(self, branch: Branch, pieces: Int, ground: Ground) -> Bool {
  var stretch = @stretch_of(branch)
  if branch.is_backward() { stretch.reverse() }
  var outline = branch.shape.outline(branch.reach_for(pieces), is_sparse: true).map(it => it.at)

  // The two have to end at the very same point.
  if branch.tower is some(tower) { stretch.push(tower.center) }
  outline.push(stretch[stretch.size - 1])
  ground.is_clear(stretch, outline, kind => @is_own(kind, branch))
}

// A swing keeps clear of its own tower by its shape.
fn Winder.is_own(self, kind: Kind, branch: Branch) -> Bool {
  match kind {
    :dominoes | :furniture => false
    :kept_by(line) => line == @line
    :tower(spot) => branch.tower?.spot == spot
  }
}

// Looks along the new trails for places where a loop could go out.
fn Winder.survey(edit self, ground: Ground) {
  for trail in @surveyed..@trails.size {
    for found in @branches_from(trail) {
      branch = Branch { ..found, pieces: found.pieces_at(found.shape.reach_within(ground.corner)) }
      if branch.pieces > 0 { @hopes.push(branch, is_longer) }
    }
  }

  @surveyed = @trails.size
}

fn Winder.branches_from(self, trail: Size) -> List<Branch> {
  pieces = @trails[trail]
  if trail > 0 {
    // There's no room inside a loop.
    parent = @track.branches[trail - 1]
    return hairpins(
      pieces,
      trail,
      if parent.is_backward() { -parent.shape.side } else { parent.shape.side },
    )
  }

  var found = hairpins(pieces, 0, 1.0) + hairpins(pieces, 0, -1.0)
  if @towers.tail is some(tower) { found.append(swings(pieces, tower)) }
  if @towers.head is some(tower) {
    for swing in swings(turned_round(pieces), tower) {
      found.push(Branch { ..swing, first: 0, last: swing.last - swing.first })
    }
  }

  found
}

// The narrowest hairpin from each point, in each direction. On a long straight one point is much
// like the next, so some are passed over, and a loop's own sides are left only at right angles. A
// trail's own ends stay as they are.
fn hairpins(pieces: [Piece], trail: Size, side: F64) -> List<Branch> {
  var found = List<Branch>()
  stride = min(1 + pieces.size / 40, 8)
  for first in 1..pieces.size - 1 {
    is_plain = is_on_a_straight(pieces, first)
    if is_plain and first % stride != 0 { continue }
    start = pieces[first]
    away = start.heading.turned() * side
    slants: List<Vector> = if is_plain and trail > 0 {
      []
    } else {
      compass.filter(it => -0.01 < it.dot(away) < 0.999)
    }

    for out in slants + [away] {
      var replaces = 0.0
      for last in first + 1..min(first + widest, pieces.size - 1) {
        replaces += pieces[last - 1].at.distance_to(pieces[last].at)
        if not loops.is_wide_enough(start, pieces[last], side, out) { continue }
        if loops.hairpin(start, pieces[last], side, out) is some(shape) {
          found.push(Branch { trail, first, last, shape, replaces })
        }

        break
      }
    }
  }

  found
}

fn is_on_a_straight(pieces: [Piece], at: Size) -> Bool {
  pieces.get(at - 2) is some(before)
    and pieces.get(at + 12) is some(after)
    and before.heading.dot(after.heading) > 0.99
}

// The swings to a tower at the end of the first trail. None takes away a bend that was drawn.
fn swings(pieces: [Piece], tower: Tower) -> List<Branch> {
  var found = List<Branch>()
  last = pieces.size - 1
  if last <= run_ups[0] { return [] }
  for run_up in run_ups {
    first = max(last - run_up, 1)
    (start, end) = (pieces[first], pieces[last].at)
    replaces = curve.length(pieces[first..].map(it => it.at))
    if start.at.distance_to(end) < 0.9 * replaces { break }
    for side in [1.0, -1.0] {
      for breadth in breadths {
        shape = loops.swing(start, end, tower, side, breadth) else continue
        found.push(Branch { trail: 0, first, last, shape, replaces, tower })
      }
    }

    if first == 1 { break }
  }

  found
}
