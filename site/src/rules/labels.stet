// Finds a clear place on the floor for each tag and caption. Lengths are in the plan's units.
import ./ground { Ground }
import ./piece { Piece }
import ./plan { Spot }
import ./vector { Area, Vector }

// From the middle of a domino to its corner, in gaps.
const domino_reach = 0.66

// A tag is tried beside at most this many of its line's dominoes.
const tries = 60

// If no place is clear, hiding a domino is this much worse than hiding a dot of a suggestion, and
// hiding words or a spot is worse again.
const domino_cost = 10
const picture_cost = 200

// What's on the floor so far, which a label shouldn't cover.
pub type Clutter { gap: F64, dominoes: Ground, dots: Ground, pictures: List<Area> }

pub fn Clutter.new(gap: F64, dominoes: [Piece], dots: [Piece], spots: [Spot]) -> Clutter {
  Clutter {
    gap,
    dominoes: marked(dominoes, gap),
    dots: marked(dots, gap),
    pictures: spots.map(spot => picture_of(spot)),
  }
}

fn marked(pieces: [Piece], gap: F64) -> Ground {
  var taken = Ground(Vector { x: plan.width, y: plan.depth } / gap)
  taken.mark(pieces.map(piece => piece.at), :dominoes)
  taken
}

fn picture_of(spot: Spot) -> Area {
  at = spot.at.vector()
  match spot.role {
    :joint => Area.around([at], 20.0)
    :push => Area.around([at], 26.0)
    :tower => Area.around([at, at - Vector { y: 76.0 }], 52.0)
  }
}

// Puts a label of some size round a spot: under it, over it, to one side, or else further off.
pub fn Clutter.place_caption(edit self, spot: Spot, size: Vector) -> Vector {
  picture = picture_of(spot)
  middle = picture.low.toward(picture.high, 0.5)
  var places = List<Vector>()
  for apart in [6.0, 20.0, 40.0, 60.0, 85.0, 110.0] {
    reach = (picture.high - picture.low + size) / 2.0 + Vector { x: apart, y: apart }
    for across in [0.0, 0.5, -0.5, 1.0, -1.0] {
      for down in [1.0, -1.0] {
        places.push(middle + Vector { x: across * reach.x, y: down * reach.y })
      }
    }

    for down in [0.35, 0.0, 0.7, -0.35, -0.7] {
      for across in [1.0, -1.0] {
        places.push(middle + Vector { x: across * reach.x, y: down * reach.y })
      }
    }
  }

  @place(places, size)
}

// Puts a label beside one of a line's dominoes, as near as it can to a point.
pub fn Clutter.place_tag(edit self, pieces: [Piece], near: Vector, size: Vector) -> Vector {
  var tried = List<Piece>()
  for i in 0..pieces.size by pieces.size.ceil_div(tries) { tried.push(pieces[i]) }

  tried.sort_by(piece => (piece.at * @gap).distance_to(near).ordered_bits())
  var places = List<Vector>()
  for apart in [6.0, 30.0, 60.0] {
    for piece in tried {
      away = -piece.heading.turned()
      body = size / 2.0 + Vector { x: 1.0, y: 1.0 } * (domino_reach * @gap)
      reach = away.x.abs() * body.x + away.y.abs() * body.y + apart
      places.extend([piece.at * @gap + away * reach, piece.at * @gap - away * reach])
    }
  }

  @place(places, size)
}

// Puts a label at the first of some places that's clear, or else where it hides least. It's moved
// aside to stay on the floor.
pub fn Clutter.place(edit self, places: [Vector], size: Vector) -> Vector {
  half = size / 2.0
  var best = places[0], least = Int.max_value()
  for place in places {
    at = Vector {
      x: place.x.clamp(half.x, plan.width - half.x),
      y: place.y.clamp(half.y, plan.depth - half.y),
    }

    cost = @cost_of(Area { low: at - half, high: at + half })
    if cost < least { (best, least) = (at, cost) }
    if cost == 0 { break }
  }

  @pictures.push(Area.around([best - half, best + half], 2.0))
  best
}

fn Clutter.cost_of(self, label: Area) -> Int {
  corners = [label.low / @gap, label.high / @gap]
  @pictures.count(it => it.overlaps(label)) * picture_cost
    + count_in(@dominoes, Area.around(corners, domino_reach)) * domino_cost
    + count_in(@dots, Area.around(corners, 0.2))
}

fn count_in(marks: Ground, area: Area) -> Int {
  var count = 0
  marks.visit(area, _ => { count += 1 })
  count
}
