// A domino on a line, and how tightly a line can turn. Lengths are in gaps, and a gap is the
// distance from one domino to the next.
import ./vector { Vector }

// This is about as tight as real dominoes can go.
pub const turn_radius = 2.0

pub data Piece { at: Vector, heading: Vector }

pub fn turned_round(pieces: [Piece]) -> List<Piece> {
  pieces.reversed().map(piece => Piece { ..piece, heading: -piece.heading })
}
