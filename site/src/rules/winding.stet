// Finds room for one line's detour. It takes the longest loop that it can, from the line or from a
// loop that it already has, and then the next longest. Lengths are in gaps.
import math { pi }
import ./curve
import ./ground { Ground, Kind }
import ./loops { Loop, Piece }
import ./network { Count }
import ./track { Branch, Track }
import ./vector { Vector }

// A loop goes straight out from its stretch, or else along a wall or a diagonal.
const compass: List<Vector> =
  List.filled_by(8, i => Vector { x: (pi / 4.0 * F64(i)).cos(), y: (pi / 4.0 * F64(i)).sin() })

// No hairpin takes the place of more points than this.
const widest = 30

// `hopes` are the branches that might still be added, each with the most that it could take. While
// `is_open`, the last branch has taken only what was wanted, and may go further.
pub type Winder {
  line: Size,
  pub readonly track: Track,
  pub readonly room: Count,
  trails: List<List<Piece>>,
  surveyed: Size = 0,
  hopes: Heap<Branch> = Heap(),
  is_open: Bool = false,
}

pub fn Winder.new(line: Size, track: Track) -> Winder {
  points = track.first_trail()
  trail = List.filled_by(points.size, i => Piece {
    at: points[i],
    heading: (points[min(i + 1, points.size - 1)] - points[max(i - 1, 0)]).unit(),
  })

  Winder { line, track, room: track.room(), trails: [trail] }
}

// Takes floor until there's room for so many dominoes, and says whether there is. No new loop is
// begun for fewer than `least`.
pub fn Winder.grow(edit self, edit ground: Ground, wanted: Int, least: Int = 1) -> Bool {
  if @room < wanted and @is_open {
    begun = @track.branches.pop() else panic("no branch is open")
    @room -= begun.pieces
    most = @most_in(Branch { ..begun, pieces: @hope_for(begun, ground) }, ground)
    @add(Branch { ..begun, pieces: max(most, begun.pieces) }, edit ground, wanted)
  }

  while @room < wanted {
    @survey(ground)
    best = @best(ground, least) else return false
    @add(best, edit ground, wanted)
  }

  true
}

fn Winder.add(edit self, longest: Branch, edit ground: Ground, wanted: Int) {
  branch = Branch { ..longest, pieces: min(longest.pieces, Count(wanted - @room)) }
  outline = branch.outline(branch.pieces)
  @track.branches.push(branch)
  @room += branch.pieces
  @is_open = branch.pieces < longest.pieces

  // On a bend, a short loop may cut the corner.
  ground.mark(branch.outline(1).map(it => it.at), :kept_by(@line))
  ground.mark(outline.map(it => it.at), if @is_open { :kept_by(@line) } else { :dominoes })
  if not @is_open { @trails.push(outline) }
}

fn is_longer(one: Branch, other: Branch) -> Bool { one.pieces > other.pieces }

// The floor only fills up, so a hope never grows. A branch that's still as long as the next one's
// hope is the longest.
fn Winder.best(edit self, ground: Ground, least: Int) -> Branch? {
  while @hopes.peek() is some(next) and next.pieces >= least {
    var branch = try @hopes.pop(is_longer)
    if @track.branches.any(it => it.overlaps(branch)) { continue }
    shortfall = if @track.branches.is_empty() { @track.shortfall() } else { 0.0 }
    branch.replaces = curve.length(@stretch_of(branch)) + shortfall
    to_beat = max(@hopes.peek()?.pieces else 0, least)
    branch.pieces = min(branch.pieces, @hope_for(branch, ground))
    if branch.pieces >= to_beat { branch.pieces = @most_in(branch, ground) }
    if branch.pieces >= to_beat { return branch }
    if branch.pieces > 0 { @hopes.push(branch, is_longer) }
  }

  none
}

fn Winder.stretch_of(self, branch: Branch) -> List<Vector> {
  @trails[branch.trail][branch.first..branch.last + 1].map(piece => piece.at)
}

fn Winder.hope_for(self, branch: Branch, ground: Ground) -> Count {
  reach = branch.shape.reach_on(ground, kind => kind == :kept_by(@line))
  if reach <= branch.shape.lowest() { return 0 }
  (branch.shape.length(reach) - branch.replaces).floor().to_int_clamped(0)
}

// The most dominoes that a branch can take, out of those that it hopes for.
fn Winder.most_in(self, branch: Branch, ground: Ground) -> Count {
  is_too_long = branch.shape.length(branch.shape.lowest()) > branch.replaces + 1.0
  if branch.pieces == 0 or is_too_long or not @fits(branch, 1, ground) { return 0 }
  var low: Count = 1, high = branch.pieces, tried = branch.pieces
  while low < high {
    if @fits(branch, tried, ground) { low = tried } else { high = tried - 1 }
    tried = (low + high + 1) / 2
  }

  low
}

fn Winder.fits(self, branch: Branch, pieces: Int, ground: Ground) -> Bool {
  stretch = @stretch_of(branch)
  var outline = branch.outline(pieces, stride: 9999.0).map(piece => piece.at)
  outline[outline.size - 1] = stretch[stretch.size - 1]
  ground.is_clear(stretch, outline, kind => kind == :kept_by(@line))
}

// Looks along the new trails for places where a loop could go out.
fn Winder.survey(edit self, ground: Ground) {
  for trail in @surveyed..@trails.size {
    // There's no room inside a loop.
    sides: List<F64> = if trail == 0 {
      [1.0, -1.0]
    } else {
      [@track.branches[trail - 1].shape.side]
    }

    for side in sides {
      for first in 1..@trails[trail].size - 1 {
        for found in hairpins_from(@trails[trail], first, side) {
          var branch = Branch { ..found, trail }
          branch.pieces = @hope_for(branch, ground)
          if branch.pieces > 0 { @hopes.push(branch, is_longer) }
        }
      }
    }
  }

  @surveyed = @trails.size
}

// The narrowest hairpin in each direction. A trail's own ends stay as they are.
fn hairpins_from(trail: [Piece], first: Size, side: F64) -> List<Branch> {
  var found = List<Branch>()
  start = trail[first]
  away = start.heading.turned() * side
  for out in compass.filter(it => -0.01 < it.dot(away) < 0.999) + [away] {
    var replaces = 0.0
    for last in first + 1..min(first + widest, trail.size - 1) {
      replaces += trail[last - 1].at.distance_to(trail[last].at)
      if not loops.is_wide_enough(start, trail[last], side, out) { continue }
      if loops.hairpin(start, trail[last], side, out) is some(shape) {
        found.push(Branch { trail: 0, first, last, shape, replaces, pieces: 0 })
      }

      break
    }
  }

  found
}
