// SVG paths and transforms, in the plan's units.
import ../rules/piece { Piece }
import ../rules/vector { Vector }

pub fn pair(point: Vector) -> Text { "{point.x.to_fixed(1)} {point.y.to_fixed(1)}" }

pub fn translate(point: Vector) -> Text { "translate({pair(point)})" }

pub fn path_through(points: [Vector]) -> Text { "M{points.map(pair).join("L")}" }

// Dominoes are drawn a little larger than life, and these sizes are in gaps.
const half_width = 0.62
const thickness = 0.4

// A domino from above. It leans `lean` gaps along its heading, or against it if that's negative.
pub fn domino(piece: Piece, gap: F64, lean: F64 = 0.0) -> Text {
  back = piece.at + piece.heading * (min(lean, 0.0) - thickness / 2.0)
  front = piece.at + piece.heading * (max(lean, 0.0) + thickness / 2.0)
  side = piece.heading.turned() * half_width
  "{path_through([back - side, front - side, front + side, back + side].map(it => it * gap))}Z"
}

pub fn dominoes(pieces: [Piece], gap: F64) -> Text {
  pieces.map(piece => domino(piece, gap)).join("")
}

// A star, for the place where two fronts meet.
pub const burst =
  "M0 -30L7 -13L24 -19L16 -3L31 7L13 11L13 29L0 16L-13 29L-13 11L-31 7L-16 -3L-24 -19L-7 -13Z"

// The class that gives a line its color, both on the floor and on the timeline.
pub fn tone(number: Int) -> Int { (number + 7) % 8 }
