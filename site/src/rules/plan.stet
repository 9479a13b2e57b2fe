// What has been drawn on the floor, and the ways to change it. This is all that the page saves.
import json { Json }
import ./curve
import ./network { Count, Role }
import ./supplies { Supplies, Wait }
import ./vector { Area, Vector }

// A drawing is in units of its own, so that it can be fitted to a floor of any size.
pub const width = 2400.0
pub const depth = 1200.0

// A line stops this far from the middle of a tower.
pub const tower_radius = 50.0

const margin = 40.0
const bend_step = 20.0
const shortest_line = 60.0
const smallest_furniture_cm = 5

// An end that's put this close to a spot or a line is joined to it.
pub const spot_reach = 50.0
const line_reach = 20.0

pub data Point { x: Int, y: Int } where 0 <= x <= 2400 and 0 <= y <= 1200

// The nearest point that's clear of the walls.
pub fn Point.new(near: Vector) -> Point {
  Point {
    x: near.x.clamp(margin, width - margin).round().to_int_clamped(0, 2400),
    y: near.y.clamp(margin, depth - margin).round().to_int_clamped(0, 1200),
  }
}

pub fn Point.vector(self) -> Vector { Vector { x: F64(@x), y: F64(@y) } }

// Towers and lines each have a number, which stays the same when others are erased.
pub data Spot { at: Point, role: Role = :joint, tower_number: Count = 0, wait: Wait = 0.00 }
  where role == :push or wait == 0.00

pub data Line { number: Count, from: Size, to: Size, bends: List<Point>, detour: Count = 0 }

// A rectangle where the floor isn't free, from its top left corner to its bottom right.
pub data Furniture { low: Point, high: Point } where low.x < high.x and low.y < high.y

pub fn Furniture.area(self) -> Area { Area { low: @low.vector(), high: @high.vector() } }

pub type Plan {
  pub readonly spots: List<Spot> = [],
  pub readonly lines: List<Line> = [],
  pub readonly furniture: List<Furniture> = [],
  pub supplies: Supplies = Supplies {},
}
  claim every line in @lines { line.from < @spots.size and line.to < @spots.size }

pub Plan is Json

pub fn Plan.new(supplies: Supplies) -> Plan { Plan { supplies } }

// The line as it was drawn, from one spot to the other.
pub fn Plan.curve_of(self, line: Line) -> List<Vector> {
  var points: List<Vector> = [@spots[line.from].at.vector()]
  for bend in line.bends { points.push(bend.vector()) }
  points.push(@spots[line.to].at.vector())
  points
}

// The numbers of the lines that end at a spot, in order.
pub fn Plan.lines_at(self, spot: Size) -> List<Count> {
  claim every number: Count {
    result.has(number) == any line in @lines {
      line.number == number and (line.from == spot or line.to == spot)
    }
  }

  @lines.filter(it => it.from == spot or it.to == spot).map(it => it.number).sorted()
}

// The nearest spot that's within reach, other than the one to pass over.
pub fn Plan.spot_near(self, point: Vector, reach: F64, passing_over: Size? = none) -> Size? {
  var found: Size? = none, least = reach
  for i, spot in @spots {
    distance = spot.at.vector().distance_to(point)
    if i != passing_over and distance < least { (found, least) = (i, distance) }
  }

  found
}

// The nearest bend of any line, as the line's position and the bend's. The first few bends of the
// lines that leave the spot `away_from` don't count.
fn Plan.bend_near(self, point: Vector, reach: F64, away_from: Size? = none) -> (Size, Size)? {
  var found: (Size, Size)? = none, least = reach
  for i, line in @lines {
    first = if line.from == away_from { 5 } else { 0 }
    end = line.bends.size - (if line.to == away_from { 5 } else { 0 })
    for bend in first..end {
      distance = line.bends[bend].vector().distance_to(point)
      if distance < least { (found, least) = ((i, bend), distance) }
    }
  }

  found
}

// Adds a line along a stroke, and returns its number. An end that's on another line makes a fork or
// a meeting point there. A stroke that's too short for a line changes nothing.
pub fn Plan.draw(edit self, stroke: [Vector]) -> Count? {
  on_floor = stroke.map(point => Point(point).vector())
  if on_floor.size < 2 or curve.length(on_floor) < shortest_line { return none }
  var plan = self
  from = plan.spot_for(on_floor[0])
  to = plan.spot_for(on_floor[on_floor.size - 1])

  // A run needs a push, so the first line on the floor comes with one.
  if @lines.is_empty()
      and not @spots.any(spot => spot.role == :push)
      and plan.spots[from].role == :joint {
    plan.spots[from].role = :push
  }

  var points = on_floor
  points[0] = plan.spots[from].at.vector()
  points[points.size - 1] = plan.spots[to].at.vector()
  smooth = curve.smoothed(curve.spaced(points, bend_step), 12)
  if curve.length(smooth) < shortest_line { return none }
  number = lowest_unused(plan.lines.map(line => line.number))
  plan.lines.push(Line { number, from, to, bends: bends_of(smooth) })

  // The stroke may have come round onto itself.
  if to >= @spots.size and to != from { plan.join(to) }
  self = plan
  number
}

fn bends_of(points: [Vector]) -> List<Point> {
  even = curve.spaced(points, bend_step)
  even[1..even.size - 1].map(point => Point(point))
}

fn lowest_unused(numbers: [Count]) -> Count {
  var number = 1
  while numbers.has(number) { number += 1 }

  number
}

// The spot that's at a point. If there's none, this makes one, and cuts any line there in two.
fn Plan.spot_for(edit self, point: Vector) -> Size {
  claim result < @spots.size and @spots.size >= (old @spots).size

  if @spot_near(point, spot_reach) is some(spot) { return spot }
  if @bend_near(point, line_reach) is some((line, bend)) { return @cut(line, bend) }
  @spots.push(Spot { at: Point(point) })
  @spots.size - 1
}

// Turns a line's bend into a joint. The two halves share the detour by their lengths.
fn Plan.cut(edit self, index: Size, bend: Size) -> Size {
  claim result == (old @spots).size and @spots.size == result + 1

  line = copy @lines[index]
  joint = @spots.size
  @spots.push(Spot { at: line.bends[bend] })
  kept = line.detour * (bend + 1) / (line.bends.size + 1)
  @lines[index] = Line { ..line, to: joint, bends: line.bends[..bend], detour: kept }
  @lines.insert(index + 1, Line {
    number: lowest_unused(@lines.map(it => it.number)),
    from: joint,
    to: line.to,
    bends: line.bends[bend + 1..],
    detour: line.detour - kept,
  })

  joint
}

// Puts a push or a tower at a point, in place of whatever spot is there.
pub fn Plan.place(edit self, point: Vector, role: Role) {
  spot = @spot_for(Point(point).vector())
  if @spots[spot].role == role { return }
  number = if role == :tower { lowest_unused(@spots.map(it => it.tower_number)) } else { 0 }
  @spots[spot] = Spot { at: @spots[spot].at, role, tower_number: number }
}

pub fn Plan.set_wait(edit self, push: Size, wait: Wait) {
  require push < @spots.size and @spots[push].role == :push
  claim @lines == old @lines and @furniture == old @furniture and @supplies == old @supplies
  claim @spots.size == (old @spots).size
  claim every i, spot in old @spots {
    @spots[i] == if i == push { Spot { ..spot, wait } } else { spot }
  }

  @spots[push].wait = wait
}

pub fn Plan.set_detours(edit self, detours: [Count]) {
  require detours.size == @lines.size
  claim @spots == old @spots and @supplies == old @supplies and @lines.size == detours.size
  claim @furniture == old @furniture
  claim every i, line in old @lines { @lines[i] == Line { ..line, detour: detours[i] } }

  for line, pieces in detours { @lines[line].detour = pieces }
}

pub fn Plan.with_detours(self, detours: [Count]) -> Plan {
  var changed = self
  changed.set_detours(detours)
  changed
}

pub fn Plan.straightened(self) -> Plan { @with_detours(List.filled(@lines.size, 0)) }

// Moves a spot. Its lines follow, and each bend moves less the further along it is.
pub fn Plan.move_spot(edit self, spot: Size, to: Vector) {
  shift = Point(to).vector() - @spots[spot].at.vector()
  for i in 0..@lines.size {
    head = if @lines[i].from == spot { 1.0 } else { 0.0 }
    tail = if @lines[i].to == spot { 1.0 } else { 0.0 }
    if head + tail == 0.0 { continue }
    @lines[i].bends =
      bends_of(curve.pulled(@curve_of(@lines[i]), shift, along => head + (tail - head) * along))
  }

  @spots[spot].at = Point(to)
}

// Pulls a line aside by the point that's nearest to `grip`, while its ends stay where they are.
pub fn Plan.bend_line(edit self, line: Size, grip: Vector, shift: Vector) {
  points = @curve_of(@lines[line])
  held = curve.nearest(points, grip, F64.infinity()) else return
  peak = (F64(held) / F64(points.size - 1)).clamp(0.15, 0.85)
  pulled = curve.pulled(points, shift, along => {
    nearness = if along < peak { along / peak } else { (1.0 - along) / (1.0 - peak) }
    nearness * (2.0 - nearness)
  })

  @lines[line].bends = bends_of(pulled)
}

// Joins a spot to the spot or the line that it's lying on, if there is one. Pushes and towers don't
// swallow each other.
pub fn Plan.join(edit self, spot: Size) {
  here = @spots[spot].at.vector()
  if @spot_near(here, spot_reach, passing_over: spot) is some(kept) {
    if @spots[spot].role == :joint or @spots[kept].role == :joint { @merge(spot, kept) }
    return
  }

  (line, bend) = @bend_near(here, line_reach, away_from: spot) else return
  joint = @cut(line, bend)
  @merge(spot, joint)
}

fn Plan.merge(edit self, moved: Size, kept: Size) {
  @move_spot(moved, @spots[kept].at.vector())
  if @spots[kept].role == :joint { @spots[kept] = @spots[moved] }

  // A line whose ends were brought together has been folded away, unless it makes a real loop.
  @lines = @lines.filter(line => not line.runs_between(moved, kept) or @is_open_loop(line))
  @lines = @lines.map(line => Line {
    ..line,
    from: if line.from == moved { kept } else { line.from },
    to: if line.to == moved { kept } else { line.to },
  })

  @spots[moved] = Spot { at: @spots[moved].at }
  @drop_loose_joints()
}

fn Line.runs_between(self, one: Size, other: Size) -> Bool {
  (@from == one and @to == other) or (@from == other and @to == one)
}

fn Plan.is_open_loop(self, line: Line) -> Bool {
  line.bends.any(bend => bend.vector().distance_to(@spots[line.from].at.vector()) > spot_reach)
}

pub fn Plan.erase_line(edit self, line: Size) {
  _ = @lines.remove(line)
  @drop_loose_joints()
}

// Erasing a push or a tower leaves a joint in its place. Erasing a joint takes its lines with it.
pub fn Plan.erase_spot(edit self, spot: Size) {
  if @spots[spot].role == :joint { @lines.retain(line => line.from != spot and line.to != spot) }
  @spots[spot] = Spot { at: @spots[spot].at }
  @drop_loose_joints()
}

fn Plan.drop_loose_joints(edit self) {
  for spot in reverse 0..@spots.size {
    if @spots[spot].role != :joint or @lines.any(line => line.from == spot or line.to == spot) {
      continue
    }

    _ = @spots.remove(spot)
    @lines = @lines.map(line => Line {
      ..line,
      from: if line.from > spot { line.from - 1 } else { line.from },
      to: if line.to > spot { line.to - 1 } else { line.to },
    })
  }
}

// Adds a piece of furniture between two corners, as far as it's on the floor, unless it's too
// small.
pub fn Plan.furnish(edit self, one: Vector, other: Vector) {
  (a, b) = (within_walls(one), within_walls(other))
  narrowest = min((a.x - b.x).abs(), (a.y - b.y).abs())
  if narrowest * @supplies.floor_cm < smallest_furniture_cm * 2400 { return }
  @furniture.push(Furniture {
    low: Point { x: min(a.x, b.x), y: min(a.y, b.y) },
    high: Point { x: max(a.x, b.x), y: max(a.y, b.y) },
  })
}

fn within_walls(near: Vector) -> Point {
  Point { x: near.x.round().to_int_clamped(0, 2400), y: near.y.round().to_int_clamped(0, 1200) }
}

// A piece keeps its size, and stops at the walls.
pub fn Plan.move_furniture(edit self, piece: Size, shift: Vector) {
  Furniture { low, high } = copy @furniture[piece]
  x = shift.x.round().to_int_clamped(-low.x, 2400 - high.x)
  y = shift.y.round().to_int_clamped(-low.y, 1200 - high.y)
  @furniture[piece] = Furniture {
    low: Point { x: low.x + x, y: low.y + y },
    high: Point { x: high.x + x, y: high.y + y },
  }
}

pub fn Plan.erase_furniture(edit self, piece: Size) { _ = @furniture.remove(piece) }
