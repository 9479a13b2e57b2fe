// SVG paths and transforms, in the plan's units.
import ../rules/track { Piece }
import ../rules/vector { Vector }

pub fn pair(point: Vector) -> Text { "{point.x.to_fixed(1)} {point.y.to_fixed(1)}" }

pub fn translate(point: Vector) -> Text { "translate({pair(point)})" }

pub fn path_through(points: [Vector]) -> Text { "M{points.map(pair).join("L")}" }

// Dominoes are drawn a little larger than life, and these sizes are in gaps.
const half_width = 0.62
const thickness = 0.4

// A domino from above. It leans `lean` gaps along its heading, or against it if that's negative.
pub fn domino(piece: Piece, gap: F64, lean: F64 = 0.0) -> Text {
  back = piece.at + piece.heading * (min(lean, 0.0) - thickness / 2.0)
  front = piece.at + piece.heading * (max(lean, 0.0) + thickness / 2.0)
  side = piece.heading.turned() * half_width
  "{path_through([back - side, front - side, front + side, back + side].map(it => it * gap))}Z"
}

// The class that gives a line its color, both on the floor and on the timeline.
pub fn tone(number: Int) -> Int { (number + 7) % 8 }
